# Notes

## Open questions about the spec
- **What if an account is locked to someone who can't have it?** The spec says that every owner is
  eligible, and that locked accounts never move. If the owner has left, has no capacity or lacks the
  language, the account is listed as unassignable and goes to nobody else. Its hours then count
  toward nobody's load.
- **Does a full salesperson stop being eligible?** No. When there's more work than capacity, the
  accounts are still assigned and the overload is reported.

## Rules that must always hold
1. Every account has exactly one owner who can serve it, or is listed as unassignable.
2. An account is only called unassignable if there's really nobody who may have it.
3. A locked account never goes to anyone else.
4. If a plan gives me more than my capacity, it says so, in whole hours, and never understates it.
5. The fast fractional table is the one that plain Sinkhorn scaling gives, within tolerance.
6. The travel, balance and moves that are printed for a plan are those of its actual owners.
