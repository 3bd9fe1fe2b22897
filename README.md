# Gathering Mats and Barkcloth

An HTTP service, on Postgres, that matches what a Tongan family's households can offer to what a
ceremony calls for. SPEC.md describes it, and NOTES.md has its rules.
