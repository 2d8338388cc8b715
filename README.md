# Uploads from any packets

An HTTP service that rebuilds files from whichever mixed packets survive a poor satellite link. SPEC.md describes it, and NOTES.md has its rules.
