# Translated Help Screenshots

An HTTP service that stores a manual's localized screenshots. SPEC.md says what it's for.
