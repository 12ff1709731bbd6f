# Drill Core Sampling Desk

An HTTP service on Postgres, where researchers request samples of drill cores and curators approve the cuts. SPEC.md is the brief, and NOTES.md has the rules.
