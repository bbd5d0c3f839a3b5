# Familiar Faces at Home

An HTTP service that books home help for older people. SPEC.md describes it.
