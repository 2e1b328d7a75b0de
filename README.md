# Residence History Corrections

An HTTP service for a made-up population register. SPEC.md has the brief.
