# Sizing a computing job

An HTTP service that helps a researcher find how many machines and hours to request, by small trial
runs. SPEC.md describes it, and NOTES.md has its rules.
