# Notes

## Open questions
- **Does a return count if a long silence is all that comes between it and its click?** Today it
  does, since the site decides what's quick. A silence only parts two clicks, or a click from a
  return that has repeats of the search before it.

## Rules that must always hold
1. A half-typed word never counts as a failed search, wherever in the phrase the reader is typing.
2. Each search belongs to exactly one quest.
3. A change of subject never creates a synonym. README.md gives those that can't be recognized.
4. A phrase appears in a report only after enough separate visits have used it.
5. A spelling fix is never taken for a rewording.
6. A datagram that comes twice or out of order changes no report, and a gap in a visit is never
   filled by a guess.
7. Editing a word in place gives the same synonyms as typing the new phrase afresh.
8. The export has exactly the pairs that stand accepted, and nothing readers send changes it.
9. A verdict answered `ok` is never lost.
10. Forgetting every verdict leaves the reports as if none had been given.
11. A visit counts once in a lookup's totals, and at most once in each row, however often it repeats
    the phrase.
12. A lookup changes no report and no verdict, and no verdict changes a lookup.
13. No report quotes a phrase that no reader typed, and that includes each side of a synonym.

## Other rules

### Events
- If two events have the same visit and number, the first to arrive stands.
- A malformed line is dropped, and the rest of its datagram is kept. A full store drops new events.
- A visit that starts up again leaves the reports until it's quiet again. It's still one visit.
- After a gap in a visit's numbers, clicks are ignored until the next search. The quest that the gap
  interrupted is neither answered nor unanswered, and its quick returns count against no title.
- Clicks in a row on one result, with the same path and title, count as one. A return belongs to the
  last click, even if repeats of that click's search come between. Neither holds across a gap or a
  long silence. A gap straight after such repeats leaves that click's search unknown too.
- Old visits are removed hourly, each one whole. Four clients may read reports at once.

### Searches and quests
- Case, spacing and punctuation are ignored, apart from `+` and `#`.
- A search with no answer is half-typed if it's the start of any other in its visit (even "sso" and
  "sso okta"), is a mistyped start of the next one or of the next finished one, or trails off, as
  "how do i" does. One that differs from the whole of that search by a typo isn't a start of it.
- It's also half-typed if all of it is the start of a title, of a title's word, or of a search
  that's at least a quarter as common, and its last word goes on there and ends in none. The start
  of a word that nobody finishes can't be recognized.
- It's also half-typed if it's the start of another search in its visit, followed by that one's last
  word or words, and more than a space is missing: "del user" or "deluser" beside "delete user", and
  "export csv" beside "export invoices csv".
- It's also half-typed if the searches just before and after it are longer and end with it, as with
  "user" between "r user" and "d user". So is one that only takes a space out of the search before,
  if the next erases more of it. So is one that's between two keys in the same place, as "emove
  user" is between "remove user" and "move user", unless the first key typed and the second erased.
  A repeat of the search is skipped, but no gap or long silence may come between the three.
- It's also half-typed if it lacks only one space of a later search, and the search just before it,
  with no gap or long silence between, had a start of the word before that space: "deleteuser"
  after "deletuser". After "deleteuse" or "user", it's a spelling fix.
- It's also half-typed if it's one slip from the start of a longer search in its visit, and the
  reader erased just back to the slip, as in "dw", "d", "delete". If that erases all of a word, the
  word must be a single key.
- An answered search is half-typed only if it trails off, or one of its words is cut short: by a
  longer search in its visit, as "invo" and "del user" can be, or by titles and other readers'
  searches, as above. A longer text that goes on with a space there cuts no word short. Nor is a
  word cut short if the answer's title has it, whatever its ending.
- When other visits are judged, a search in the middle of an edit can show that a word goes on, but
  not that one ends.
- An answer's title completes a search's last word only into a phrase that readers typed, and that
  ends with a word of the title, whatever its ending. At least one visit must have stopped at that
  phrase, and a quarter as many as at the shorter one. A visit stops at a search if it has no longer
  one that starts with it, as typed. The commonest such phrase wins, and then the alphabetically
  first. A filler isn't completed, nor is a word that the title has, whatever its ending.
- A completed search counts in that form, toward the minimum of visits too. Its answer also counts
  for the phrase as it was typed, when that's weighed against its failures. Any other search stays
  as typed. If it's half-typed, its answer counts, but the phrase isn't quoted.
- A spelling fix changes only the spaces, or makes one edit in each word, or two in a word of eight
  letters or more that keeps its first. In a three-letter word, only swapped neighbors count as
  such a typo. A change of digits never does.
- A small slip is a spelling fix too, if it's the whole difference between two searches: one wrong
  or missing letter in a three-letter word, in either of them, or spaces and a typo of one edit, as
  in "web hok" for "webhook". Adding or dropping a word, even "a", is no typo. A small slip counts
  for nothing else, and a search that's half-typed by the rules above stays so.
- A rewording keeps at least half of the shorter phrase's words, not counting fillers, and the verbs
  that it changes aren't at odds, as "import" and "export" are, even after "cancel". Each needs a
  match, so "add" is at odds with "revoke invite". Anything else is a change of subject, unless
  a verdict says otherwise.
- A known verb is still that verb if "ing" or "ed" doubles its last letter. So "setting" is "set",
  but "settings" is no verb.
- A changed word that gains or loses "un", "de" or "dis" at its front changes the subject, whatever
  its ending, as "locked" and "unlock" do. That's never a typo, even "duplicate" and "deduplicate".
- A quest ends at an answer, a change of subject, a gap, or a silence of over five minutes. The
  search just before a gap may be unfinished, so it never changes the subject. Nor do the searches
  that lead straight to it, if none is known to be finished.
- A quest also ends after a half-typed search with a click, unless that's on the way to the next
  finished search, or that one would be a spelling fix or a rewording of it. So it ends if there is
  no such search, unless a gap hides it. The unfinished word matches any word that it begins. That's
  the last word, or one that another search shows to be cut short, as in "del user".
- A search's answer is the last page that the reader stayed on. A phrase that's answered anywhere in
  a visit doesn't fail in it, and nor does one that a gap follows anywhere.

### Reports
- The minimum of visits applies to each row and each example, and not just to its phrase.
- A synonym replaces up to three words of a failed phrase with up to three of the one that worked.
  At least a third of the phrase's users must have made that swap and reached the same page.
- Each side is an unbroken run of words from its search, so there's no synonym if a kept word stands
  between the changed ones. It takes in the fillers between its changed words, a "not" or "do not"
  just before them, and an "in" or "on" just after a changed "sign", "log", "turn", "switch" or
  "opt", whatever that word's ending. Other fillers stay out, and none counts toward the three.
- Words that were joined or split are no part of a synonym, wherever they stand, even with another
  ending, as in "add on" and "addons". They don't count as words that a rewording kept.
- A word isn't given a synonym if it names a subject in the title of another page that has satisfied
  a reader.
- Unless a swap changes only known verbs and keeps a named subject, some reader must also have made
  it among wholly different words. A word isn't different if it's a slip away from the other, or is
  part of it.
- A title misleads if over half of the visits that clicked it came straight back, and didn't settle
  on it in that quest. A new title starts afresh.
- A question has no answer if more visits gave up on it than reached one. It's clustered under
  whichever of its topic words is asked about most. Unless it has no other topic word, that's never
  a single letter, a form of "use", a preposition, a particle, a pronoun, or an auxiliary verb or
  its contraction. Known verbs and general words such as "settings" aren't topic words, so "set up"
  still goes under "up".

### Doubtful pairs
- A failed phrase leads to the page that answered its quest. If none did, it leads to the page that
  answered the very next quest, unless a gap or long silence ended its own.
- A phrase and page get a row if the minimum of visits went that way, and at least a third of the
  phrase's users, counted as for synonyms.
- "What works" is the finished phrase that found the page in the most of those visits, and the
  alphabetically first on a tie. It needs the minimum too, or there's no row.
- A row is left out if its phrases are spelling fixes, opposites or have verbs at odds, or if its
  failed phrase has a suggested synonym, even a hidden one. The next best phrase doesn't stand in.
- Rows go by most visits, and then alphabetically, a column at a time. Here and in the lists of
  verdicts, that's the order of Unicode, so "é" comes after "z".

### Verdicts
- A pair has a direction. A new verdict on exactly that pair replaces the old, and `forget` needs
  exactly that pair, endings and all. Verdicts don't expire, and don't need room in the event store.
- A verdict covers two phrases if replacing its left side by its right, as whole words in one place,
  turns the first into the second, whatever the words' endings. Fillers count as words, a typo is
  no ending, and a phrase that a title completed counts in that form. Verdicts don't chain.
- Any verdict hides the rows of `synonyms` and `doubtful` whose "readers say" and "what works" it
  covers. Verdicts apply at once, to old visits too.
- Where a quest compares one finished search with the next, `accept` makes those it covers a
  rewording, and `reject` a change of subject. If both cover them, `reject` wins. Neither has a say
  in whether a half-typed search with a click leads on.
- No verdict changes a search's role, undoes a spelling fix, or carries a quest past an answer, a
  gap or a long silence.
- A `reject` also stops a synonym between two searches that it covers and that aren't neighbors.
  After `reject slack integration = teams integration`, readers who search "chat integration"
  between the two are still in one quest, but they don't suggest slack = teams.
- If a `reject` takes a quest's answer away, a typo in that quest leaves `spellings`, which has only
  answered quests. The search still counts as misspelled.
- With 10,000 verdicts, an ordinary report takes at most twice as long.

### Lookups
- A visit counts as answered if a search for the phrase was answered in it, even a half-typed one,
  and as failed if one failed. Other visits don't count. A phrase that a title completed counts only
  in that form.
- The minimum of visits applies to the total, and to each row. With fewer in all, the reply is the
  same as for a phrase that nobody used. The answered or the failed alone may be fewer.
- An answered search gives "stayed on" and the path of its answer.
- A failed search gives "searched" and the next finished search with another phrase, in whichever
  quest. It skips typos, and half-typed searches even if they were answered. It gives no row if
  there's none, or if a gap or long silence comes between. Nor does it if a gap may have left the
  next search unfinished, as when one follows "invo", there or elsewhere in that visit.
- Rows go by most visits, and then by their text in the order of Unicode. At most ten are shown.
