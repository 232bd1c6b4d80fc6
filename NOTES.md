# Notes

These are the rules that must always hold, and the others that neither SPEC.md nor README.md gives.

## Rules that must always hold
1. A half-typed word never counts as a failed search, wherever in the phrase the reader is typing.
2. Each search belongs to exactly one quest.
3. A change of subject never creates a synonym. README.md gives those that can't be recognized.
4. A phrase appears in a report only after enough separate visits have used it. No report quotes
   one that no reader typed, and that includes each side of a synonym.
5. A spelling fix is never taken for a rewording.
6. A datagram that comes twice or out of order changes no report, and a gap in a visit is never
   filled by a guess.
7. Editing a word in place gives the same synonyms as typing the new phrase afresh.
8. The export has exactly the pairs that stand accepted, and nothing readers send changes it.
9. A verdict answered `ok` is never lost.
10. Forgetting every verdict leaves the reports as if none had been given.
11. A visit counts once in a lookup's totals, and at most once in each row, however often it repeats
    the phrase.
12. A lookup changes no report and no verdict, and no verdict changes a lookup.

## Other rules

### Events and visits
- If two events have the same visit and number, the first to arrive stands.
- A malformed line is dropped, and the rest of its datagram is kept. A full store drops new events.
- A visit that starts up again is the same visit, and leaves the reports until it's quiet again.
- Old visits are removed hourly, each one whole. Four clients may read reports at once.

### Clicks, returns and gaps
- A search's answer is the last page that the reader stayed on. A page is a path and a title, so a
  new title starts afresh.
- Clicks in a row on one page count as one, unless a gap or a long silence parts them.
- A return straight after its click counts, even across a long silence. If repeats of the click's
  search come between, it counts only if there's no gap or long silence on the way.
- After a gap, clicks are ignored until the next search. A gap straight after such repeats leaves
  the click's search unknown too. The quest that a gap interrupts is neither answered nor
  unanswered, and its quick returns count against no title.

### Half-typed searches
Case, spacing and punctuation are ignored, apart from `+` and `#`. Any search is half-typed if it
trails off, as "how do i" does. One with no answer is also half-typed in each of these cases:
- It's the start of any other search in its visit, even "sso" beside "sso okta".
- All of it is the start of a title, of a title's word, or of a search that's at least a quarter as
  common, and its last word goes on there and ends in none. A search in the middle of an edit can
  show that a word goes on, but not that one ends.
- It's a mistyped start of the next search, or of the next finished one. One that differs from the
  whole of that search by a typo isn't a start of it.
- It's the start of another search in its visit, followed by that one's last word or words, and more
  than a space is missing: "del user" or "deluser" beside "delete user", and "export csv" beside
  "export invoices csv".
- It's one slip from the start of a longer search in its visit, and the reader erased just back to
  the slip, as in "dw", "d", "delete". If that erases all of a word, the word must be a single key.
- Its neighbors show it to be a step in an edit. A repeat of the search is skipped, but no gap or
  long silence may come between it and a neighbor. There are four such steps:
  - Both neighbors are longer and end with it, as with "user" between "r user" and "d user".
  - It only takes a space out of the search before, and the next erases more.
  - It's between two keys in the same place, as "emove user" is between "remove user" and "move
    user", unless the first key typed and the second erased.
  - It lacks only one space of a later search, and the search before had a start of the word before
    that space: "deleteuser" after "deletuser". After "deleteuse" or "user", it's a spelling fix.

An answered search is half-typed only if it trails off, or has a word that's cut short and isn't in
its answer's title, whatever the ending. A longer search in its visit can cut a word short, as with
"invo" and "del user", and so can titles and other readers' searches, as above. A text that goes on
with a space there cuts none. The answer to a half-typed search counts, but its phrase isn't quoted.

### Completing a search from a title
- An answer's title completes a search's last word only into a phrase that ends with a word of the
  title, whatever its ending. A filler isn't completed, nor is a word that the title has, whatever
  its ending.
- At least one visit must have stopped at that phrase, and a quarter as many as at the shorter one.
  A visit stops at a search if it has no longer one that starts with it, as typed. The commonest
  such phrase wins, and then the alphabetically first.
- A completed search counts in that form: toward the minimum of visits, in lookups and for verdicts.
  Its answer also counts for the phrase as it was typed, when that's weighed against its failures.

### Spelling fixes, rewordings and quests
- A spelling fix changes only the spaces, or makes one edit in each word, or two in a word of eight
  letters or more that keeps its first. In a three-letter word, only swapped neighbors count as
  such a typo. A change of digits never does, nor does adding or dropping a word, even "a".
- A small slip is a spelling fix only if it's the whole difference between two searches, and it has
  no say in which are half-typed. It's one wrong or missing letter in a three-letter word, in either
  of them, or spaces and a typo of one edit, as in "web hok" for "webhook".
- A rewording keeps at least half of the shorter phrase's words, not counting fillers, and the verbs
  that it changes aren't at odds, as "import" and "export" are, even after "cancel". Each needs a
  match, so "add" is at odds with "revoke invite". Anything else is a change of subject.
- A known verb may double its last letter for "ing" or "ed". So "setting" is "set", but "settings"
  is no verb.
- A changed word that gains or loses "un", "de" or "dis" at its front changes the subject, whatever
  its ending, as "locked" and "unlock" do. That's never a typo, even "duplicate" and "deduplicate".
- The search just before a gap may be unfinished, so it never changes the subject. Nor do the
  searches that lead straight to it, if none is known to be finished.
- A quest ends after a half-typed search with a click, unless that's on the way to the next finished
  search, or that one would be a spelling fix or a rewording of it. So it ends if there is no such
  search, unless a gap hides it. The unfinished word matches any word that it begins. That's the
  last word, or one that another search shows to be cut short, as in "del user".

### Reports
- The minimum of visits applies to each row and each example, and not just to its phrase.
- Rows of `doubtful` and of a lookup go by most visits, and then alphabetically, a column at a time.
  There and in the lists of verdicts, that's the order of Unicode, so "é" comes after "z".
- A title misleads if over half of the visits that clicked it came straight back, and didn't settle
  on it in that quest.
- A question has no answer if more visits gave up on it than reached one. It's clustered under
  whichever of its topic words is asked about most. Unless it has no other topic word, that's never
  a single letter, a form of "use", a preposition, a particle, a pronoun, or an auxiliary verb or
  its contraction. Known verbs and general words such as "settings" aren't topic words, so "set up"
  goes under "up".
- `spellings` has only the typos of answered quests. So a typo leaves it if a `reject` takes its
  quest's answer away.

### Synonyms
- A synonym replaces up to three words of a failed phrase with up to three of the one that worked.
  At least a third of the phrase's users must have made that swap and reached the same page.
- Each side is an unbroken run of words from its search, so there's no synonym if a kept word stands
  between the changed ones. It takes in the fillers between its changed words, a "not" or "do not"
  just before them, and an "in" or "on" just after a changed "sign", "log", "turn", "switch" or
  "opt", whatever that word's ending. Other fillers stay out, and none counts toward the three.
- Words that were joined or split are no part of a synonym, wherever they stand, even with another
  ending, as in "add on" and "addons". They don't count as words that a rewording kept.
- A word isn't given a synonym if it names a subject in the title of another page that has satisfied
  a reader.
- Unless a swap changes only known verbs and keeps a named subject, some reader must also have made
  it among wholly different words. A word isn't different if it's a slip away from the other, or is
  part of it.

### Doubtful pairs
- A failed phrase leads to the page that answered its quest. If none did, it leads to the page that
  answered the very next quest, unless a gap or long silence ended its own.
- A phrase and page get a row if at least a third of the phrase's users went that way, counted as
  for synonyms.
- "What works" is the finished phrase that found the page in the most of those visits, and the
  alphabetically first on a tie. It needs the minimum too, or there's no row.
- A row is left out if its phrases are spelling fixes, opposites or have verbs at odds, or if its
  failed phrase has a suggested synonym, even a hidden one. The next best phrase doesn't stand in.

### Verdicts
- A pair has a direction. A new verdict on exactly that pair replaces the old, and `forget` needs
  exactly that pair, endings and all. Verdicts don't expire, and don't need room in the event store.
- A verdict covers two phrases if replacing its left side by its right, as whole words in one place,
  turns the first into the second. Fillers count as words, and a typo is no ending. Verdicts don't
  chain. It covers a row if it covers that row's "readers say" and "what works".
- `accept` and `reject` apply where a quest compares one finished search with the next, and `reject`
  wins if both cover them. No verdict changes a search's role, undoes a spelling fix, has a say in
  whether a half-typed search with a click leads on, or carries a quest past an answer, a gap or a
  long silence.
- A `reject` also stops a synonym between two searches that it covers and that aren't neighbors.
  After `reject slack integration = teams integration`, readers who search "chat integration"
  between the two are in one quest, but they don't suggest slack = teams.
- With 10,000 verdicts, an ordinary report takes at most twice as long.

### Lookups
- A visit counts as answered if a search for the phrase was answered in it, even a half-typed one,
  and as failed if one failed. Other visits don't count. The minimum applies to the total, so the
  answered or the failed alone may be fewer.
- A failed search's row is the next finished search with another phrase, in whichever quest. That
  skips typos, and half-typed searches even if they were answered. There's no row if a gap or long
  silence comes between, or if a gap may have left the next search unfinished, as when one follows
  "invo", there or elsewhere in that visit.
