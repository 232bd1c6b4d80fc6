# Notes

## Open questions
- **How is a rewording told from a change of subject?** Searches and clicks can't always say: "bill"
  and then "invoice" looks just like "bill" and then "webhooks". SPEC.md says "never", so a doubtful
  case makes no synonym.
- **How many visits are enough?** Five, unless the operator chooses another number.
- **Who may send events and read reports?** SPEC.md names no sign-in, so there is none. Events belong
  on a private network, and reports are served only to the server's own machine.

## Rules that must always hold
1. A half-typed prefix never counts as a failed search.
2. Each search belongs to exactly one quest.
3. A change of subject never creates a synonym.
4. A phrase appears in a report only after enough separate visits have used it.
5. A spelling fix is never taken for a rewording.
6. A datagram that comes twice or out of order changes no report, and a gap in a visit is never
   filled by a guess.
