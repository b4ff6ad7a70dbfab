# tokenshare

Shares a rotating access token among unrelated scripts. See SPEC.md.
