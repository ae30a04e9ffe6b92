# Approving records for destruction

An HTTP service that clears boxes of old records for shredding. SPEC.md says what it's for, and NOTES.md has its rules.
