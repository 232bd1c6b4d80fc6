# Notes

## Open questions
- **How is a rewording told from a change of subject?** Searches and clicks can't always say: "bill"
  and then "invoice" looks just like "bill" and then "webhooks". SPEC.md says "never", so a doubtful
  case makes no synonym. It's left for the writer to judge, under "went on to" in `unanswered`, or in
  `detours`. Is that too strict?
- **How many visits are enough?** Five, unless the operator chooses another number.
- **Who may send events and read reports?** SPEC.md names no sign-in, so there is none. Events belong
  on a private network, and reports are served only to the server's own machine.
- **Is the manual in English?** The word lists and endings in src/words.stet assume so.
- **Should the site say when a visit ends?** It doesn't now, so a visit whose last events are lost
  looks as if the reader stopped there.

## Rules that must always hold
1. A half-typed prefix never counts as a failed search.
2. Each search belongs to exactly one quest.
3. A change of subject never creates a synonym.
4. A phrase appears in a report only after enough separate visits have used it.
5. A spelling fix is never taken for a rewording.
6. A datagram that comes twice or out of order changes no report, and a gap in a visit is never
   filled by a guess.

## Other rules

### Events
- If two events have the same visit and number, the first to arrive stands.
- A malformed line is dropped, and the rest of its datagram is kept. A full store drops new events.
- A visit that starts up again leaves the reports until it's quiet again. It's still one visit.
- After a gap in a visit's numbers, clicks are ignored until the next search. The quest that the gap
  interrupted is neither answered nor unanswered.
- Old visits are removed hourly, each one whole. Four clients may read reports at once.

### Searches and quests
- Case, spacing and punctuation are ignored, apart from `+` and `#`.
- A search with no answer is half-typed if it's the start of any other in its visit (even "sso" and
  "sso okta"), is a mistyped start of the next one, or trails off, as "how do i" does.
- It's also half-typed if its last word goes on in a title, or in a search that's at least a quarter
  as common, and ends there in none. The start of a word that nobody finishes can't be recognized.
- A half-typed word that led to an answer is completed from that page's title, and counted in that
  form. If the title doesn't complete it, the answer counts, but the phrase isn't quoted.
- A spelling fix changes only the spaces, or makes one edit in each word, or two in a word of eight
  letters or more that keeps its first. In a three-letter word, only swapped neighbors count. A
  change of digits never does.
- A rewording keeps at least half of the shorter phrase's words, not counting fillers, and its verbs
  aren't at odds, as "import" and "export" are. Anything else is a change of subject.
- A quest ends at an answer, a change of subject, a gap, or a silence of over five minutes.
- A search's answer is the last page that the reader stayed on. A phrase that's answered anywhere in
  a visit doesn't fail in it.

### Reports
- The minimum of visits applies to each row and each example, and not just to its phrase.
- A synonym replaces up to three words of a failed phrase with up to three of the one that worked. At
  least a third of the phrase's users must have made that swap and reached the same page.
- A word isn't given a synonym if it names a subject in the title of another page that has satisfied
  a reader.
- Unless a swap changes only known verbs and keeps a named subject, some reader must also have made
  it among wholly different words.
- A title misleads if over half of the visits that clicked it came straight back, and didn't settle
  on it in that quest. A new title starts afresh.
- A question has no answer if more visits gave up on it than reached one. It's clustered under
  whichever of its topic words is asked about most.
