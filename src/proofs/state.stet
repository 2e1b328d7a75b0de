// With `State.rules`, these cover every state that a register can reach.
part of state

pub proof fn new_state_is_valid() { claim State {}.is_valid() }

// `State.rules` proves that each change continues the state before it. So do any number in a row.
pub proof fn changes_add_up(first: State, second: State, third: State) {
  require second.continues(first), third.continues(second)
  claim third.continues(first)
}
