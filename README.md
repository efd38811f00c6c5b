# Mail redirection

An HTTP service for dated mail forwarding orders. SPEC.md says what it's for.
