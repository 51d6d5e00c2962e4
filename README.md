# Layered World Asset Packs

An HTTP service that stacks game asset packs into one folder tree for each realm. See SPEC.md.
