# Reorganization Drafts

An HTTP service, on Postgres, for drafting, approving and applying reorganizations.
