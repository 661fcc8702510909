# smear
Recovers tightly packed bits from a magnetic strip, where each bit's signal bleeds into its
neighbors. SPEC.md describes it.
