# searchwords

A server that follows the rewordings in a help site's searches. The site sends anonymous searches,
clicks and quick returns over UDP. The writer gets suggested synonyms, titles that attract the wrong
readers, and clusters of questions with no answer. She can look up how one phrase fares, judge pairs
of phrases, and export the ones that she accepts.

## Try it

    stet build
    tmp/main --events 127.0.0.1:7700 --reports 7701 --quiet 1s

In another terminal, play some readers, and ask for the reports:

    examples/readers.py 7700
    sleep 2
    echo all | curl -s telnet://127.0.0.1:7701

```
# Searches
522 searches in 93 quests, from 79 visits
60 answered, 392 half-typed, 0 unknown, 0 repeated, 7 misspelled, 63 failed

# Suggested synonyms
visits  readers say  what works  as in         answered by
    14  remove       deactivate  remove user   /team/members
     9  teammate     members     add teammate  /team/members

# Pairs for you to judge
visits  readers say  what works  answered by
    11  api key      api token   /api/tokens
     8  receipt      invoice     /invoices
     6  dark theme   pricing     /pricing

# Titles that attract the wrong readers
came back  title         page       searched for  wanted
 11 of 14  Key concepts  /concepts  api key (11)  /api/tokens (11)

# Questions with no answer
visits  topic    question        went on to
    18  dark     dark mode (12)
                 dark theme (6)  /pricing (6)
     8  receipt  receipt (8)     /invoices (8)

# Failed phrases, and the pages that answered them
visits  failed phrase  answered by    found with
    14  remove user    /team/members  deactivate user (14)
    11  api key        /api/tokens    api token (11)
     9  add teammate   /team/members  add members (9)

# Spelling fixes
visits  typed   meant
     7  invoce  invoice
```

| Option | Meaning | Default |
|-|-|-|
| `--events HOST:PORT` | Where events arrive. Senders aren't checked, so use a private network | required |
| `--reports PORT` | The TCP port for reports, on 127.0.0.1 only | required |
| `--data DIR` | Where events and verdicts are saved | `data` |
| `--min-visits N` | How many separate visits must use a phrase before it's shown | 5 |
| `--quiet TIME` | How long a visit must be silent before it counts | `30m` |
| `--keep-days N` | How long a visit is kept | 90 |

## Sending events

A datagram has one or more JSON objects, one on each line. The server never replies.

    {"visit":"9f2c","seq":1,"ms":0,"type":"search","text":"api key"}
    {"visit":"9f2c","seq":2,"ms":2100,"type":"click","path":"/concepts","title":"Key concepts"}
    {"visit":"9f2c","seq":3,"ms":6400,"type":"return"}

- `visit` is a random id of up to 64 bytes, new for each visit.
- `seq` numbers the visit's events, from 1 to at most 1,000, with no gaps. So events may arrive in
  any order, and it's safe to send them twice.
- `ms` is the time in whole milliseconds, from any earlier starting point.
- `text` may have up to 256 bytes, and `path` and `title` from 1 to 512. It's fine to send a search
  at each keystroke.
- `return` says that the reader quickly left the page that they had just clicked. The site decides
  what's quick. A click with no return counts as satisfying the reader. It's fine to send a double
  click as two clicks, or to repeat the search before the return.

## Reading reports

Connect, send one line, and read until the connection closes. The line is `all`, or one of
`summary`, `synonyms`, `doubtful`, `titles`, `unanswered`, `detours` and `spellings`. `status` says
how many events are kept, how many the server dropped, and why. NOTES.md has the rules behind each
report.

The server keeps up to two million events. With that many ordinary ones, it used about 200 MB, and a
report took 3 seconds. With every text unique and at its longest, that was 10 GB and 105 seconds.
slow/full_store.py runs both loads. Long phrases of very short words can take five times as long. A
report that runs out of memory loses its connection, and the server carries on. 10,000 verdicts made
that ordinary report up to a third slower. Of that, reading them takes 6 ms however few events there
are, or 0.3 seconds if each is at its longest.

## Looking up a phrase

`lookup PHRASE` is a report on the same visits as the others, but isn't in `all`. The phrase is
tidied as a search is, and matched whole, endings and all. So `lookup bill` may give:

    # What readers did with this phrase
    23 visits: 5 answered, 18 failed
    visits  what they did
         7  searched invoice
         5  searched dark mode
         5  stayed on /billing

An answered search gives the page that the reader stayed on, and a failed one gives their next
finished search. The ten commonest rows are shown. Each needs the minimum of visits, and a visit may
be in several or in none, so they needn't add up to the total. If the total itself is under the
minimum, the reply is "Nothing yet." With no word to look up, it starts with `error:`.

A lookup reads every visit, since other readers' searches show which are half-typed. With two
million ordinary events it took 2 seconds, and with the longest it took 42.

## Judging pairs

The reports port takes these too, for any pair, listed or not:

| Line | Meaning |
|-|-|
| `accept bill = invoice` | Readers who say the left mean the right |
| `reject slack = teams` | These are different subjects |
| `ignore edit = update` | Just stop showing it |
| `forget bill = invoice` | Withdraw that verdict |

Each side is tidied as a search is, and a line may have 1,024 bytes. The reply is `ok`, once it's
saved. It starts with `error:`, and nothing changes, if there isn't exactly one `=`, a side is
empty, the sides are equal, there's nothing to forget, or it would make more than 10,000 verdicts.
If the disk fails, the error says that the line may not have been saved, so send it again.

A verdict covers longer phrases too, whatever the words' endings, so "key = token" covers "api keys"
and then "api token". Any verdict hides the rows of `synonyms` and `doubtful` that it covers.
`accept` also keeps two such searches in one quest, and `reject` parts them. Every report follows at
once, for old visits too.

`verdicts` lists each as the line that would give it, sorted by left side and then right. `export`
gives the accepted pairs for a search engine, in the same order, with a line for each left side:

    \#channel => #channel, room
    bill => bill, invoice, statement

A line that starts with `#` gets a backslash, or the engine would skip it. Neither reply has a
heading or is in `all`, and either may be empty.

## Limits

- Readers who go from "slack" to "teams" in two different phrases can't be told from readers who
  reword, so that can be suggested as a synonym. So can opposites such as "pause" and "resume",
  unless src/words.stet lists both, or one is the other with "un", "de" or "dis" in front.
- A synonym keeps the small words inside it, a "not" or "do not" in front, and an "in" or "on" after
  "sign", "log", "turn", "switch" or "opt". Other such phrases can lose a word, so "check in" is
  shown as "check".
- One letter in a three-letter word looks like a slip, so "sso setup" and then "ssl setup" is taken
  for a spelling fix.
- Some half-typed searches look finished, and can fail: giving up at "del user" with no "delete
  user" in the visit, "download invo" if nobody finishes that phrase, "kic" if it's erased for
  another word, and "pasw" if the reader stops at "passw". One that fails can split a quest, and
  lose a synonym. "pric" is quoted as it is if it led to "Pricing", as "bill" is beside "Billing".
  So is "zeb" beside "feed zebra", if it led to an answer and no search or title begins with it.
- A title completes a word only as other readers typed it. If hardly anyone finishes "add mem", it's
  taken as it stands, so it can be quoted, or fail. And "audit log" is taken for "audit login" if
  that's a quarter as common, and the reader stays on "Login history".
- Some finished searches look half-typed, and are hidden. "tax" never fails if a title has "Taxes"
  and nothing shows that "tax" ends there. Nor does "add tag" if the reader erases only the "g" to
  type "add task", where typing afresh could give a synonym.
- A typo that takes two tries can yield a synonym. In "dolote user", "delote user", "delete user",
  the first one fails. A typo at the start of words that are also joined and moved can yield one
  too, as in "lgo in sso" and then "sso login".
- A doubtful rewording, such as "bill" and then "invoice", makes no synonym. It's left for the
  writer to judge, in `doubtful`. That also lists changes of subject that many readers make alike.
- The prepositions, particles, pronouns and auxiliary verbs that don't name a cluster are a fixed
  list of common ones, in src/words.stet. A rarer one, such as "amid", can still be a topic.
- A lookup can quote a typo as the next search, if a gap hides the search that fixed it.
- A verdict knows only the regular endings "s", "es", "ing" and "ed". So "pay = charge" covers
  "paying", but not "paid" or "payment". Nor is "pay" seen to be in the title "Payments", or "menu"
  in "Menus", so either can be taken as half-typed there.
- The analysis assumes that the manual is in English.
- A burst of several megabytes can overflow the system's buffer for the socket. `status` can't count
  the datagrams that are lost there, so a site that sends a backlog should pace it.
- No event ends a visit, so one whose last events are lost looks as if the reader stopped there.
- **Should a gap after a half-typed search with a click end its quest at the click?** Today it
  doesn't, if no search is finished before the gap. The lost events may have led back to that page,
  so rule 6 wins, and the return counts against no title.
- **Is a one-letter word that's typed in front half-typed?** "add auser", between "add user" and
  "add a user", is listed as a typo, since no search had a start of "a".

## What's proved, and what's tested

The numbers are those of the rules in NOTES.md. src/evidence.stet and `rows_are_borne_out` in
src/study.stet tie the proofs to the rows of the reports.

Three things that the proofs rely on are only tested, so read each rule below with them in mind:
- **Judgments about text.** That's how it's tidied, and what counts as a typo, a stem, a filler, a
  verb, an opposite, a joined or split word, a mistyped start or an unfinished search. So it isn't
  proved that two different subjects are seen to differ, or that a finished search is seen to be.
- **Which phrase a title completes a search into.** Below, a search means its completed form.
- **What came of each search.** That's which pages the reader stayed on or came back from, and so
  which was the answer. It's proved that no search is dropped, and that each gap or long silence
  after one is noticed, but not that none is imagined.

Proved:
- **Half-typed searches (1).** A search doesn't fail if it's the start of a longer one in its visit,
  or is judged unfinished. Nor does a typo of the next finished search, or a mistyped start of that
  or of the very next, unless a long silence comes between. Any other search does fail, unless its
  phrase is answered, or followed by a gap, somewhere in that visit.
- **The reports (1 and 4).** Each row and each example counts at least the minimum of separate
  visits. Every one of those made the searches that it quotes, and none of those searches was judged
  half-typed. What's shown as a failed phrase or an unanswered question failed in each of them. A
  synonym's words and a cluster's topic come from such searches.
- **Phrases that were typed (13).** A title completes a search only into a phrase that some reader
  typed, so every search behind a report or a lookup was typed by somebody.
- **Doubtful pairs (4 and 5).** In each visit behind a row, the phrase failed. The page answered
  that quest, or else the very next, with no gap or long silence between. In at least the minimum of
  visits, "what works" found the page in that way. The two phrases aren't a spelling fix.
- **Quests (2).** Each search is in exactly one, and the summary counts it once, in its own role. No
  quest goes on past an answer, a gap, or a silence of over five minutes. Nor does one go past a
  change of subject between finished searches, unless a gap comes before the new search is known to
  be finished.
- **Changes of subject.** A spelling fix is never one. Otherwise a `reject` that covers two searches
  makes them one, an `accept` keeps them from being one, and with neither, their words decide.
- **Synonyms (3 and 5).** Each visit behind a suggestion went from the failed phrase to the page
  within one quest, by a search that made just that swap. The two phrases share a stem, and keep at
  least half of the shorter one. Their verbs aren't at odds, and no word became its opposite. They
  aren't a spelling fix, and no changed word was just mistyped, joined or split. Each side is an
  unbroken run of words from its search (13), with all of its changed words and otherwise only
  fillers. Which fillers it takes in at its ends is only tested.
- **Repeats and gaps (6).** Recording an event that's already saved changes nothing, and a new one
  disturbs no other. A search that's followed by a gap has no answer and doesn't fail. Its quest
  gives no synonym, detour, unanswered question or misleading title.
- **Verdicts (8 to 10).** Giving or forgetting one changes exactly that pair, and no event. The
  store refuses only if there's nothing to forget or there would be more than 10,000, and then
  nothing changes. Only the reports port can do it, and recording or expiring events changes no
  verdict. The reply is `ok` only after the store has reported a save. The lists are made from
  exactly the verdicts that stand, and the export from exactly the accepted ones.
- **Lookups (4, 11 and 12).** The totals count exactly the visits in which the phrase was answered
  or failed, and none is both. They're withheld only if that's fewer than the minimum. There are at
  most ten rows. Each counts exactly the visits that did what it says, once each, and at least the
  minimum. A lookup makes no change to the store, and never asks it for the verdicts.
- **A lookup's next search.** It's the next with another phrase that isn't judged half-typed or a
  typo, with no gap or long silence between.
- **Answered searches.** One is half-typed just if it trails off, is judged to be in the middle of
  an edit, or has a last word that goes on elsewhere and isn't in its answer's title. That a word in
  the title is never taken for the middle of an edit is only tested.

Checked on every write: a saved event is never rewritten.

These are only tested too:
- That a finding which should be reported is, and that a rewording stays in its quest. Empty reports
  would satisfy the proofs.
- The further conditions on each report, such as that other visits bear a synonym out, or that "what
  works" is the commonest phrase.
- That a half-typed search with a click ends its quest unless it leads to the next finished one, and
  so that a title's "wanted" page is on its readers' subject.
- Which verdicts cover two phrases, which rows they hide, that `accept` does keep two searches in
  one quest, and that `reject` stops a synonym between searches that aren't neighbors.
- Reading a verdict's line and handing it to the store, the order and the text of `verdicts` and
  `export`, and that forgetting every verdict gives the same reports as before (10).
- Reading a lookup's line, and which ten rows it shows, in what order.
- Which of a question's words is its topic.
- That a listed spelling fix pairs the right two phrases, the pages under "went on to", the totals
  of clicks and of a cluster's visits, and laying the rows out as text.
- Handing a report or a lookup its minimum, and each quiet visit once and in order. That shuffled
  and repeated datagrams give the same reports (6), and that no reply to `status` quotes a reader.
- That the unfinished search before a gap doesn't end the quest before it, and leave that one
  looking unanswered (6).
- That editing a word in place gives the same synonyms as typing afresh (7).
- Expiry, and recovery from crashes and a full disk, so that a saved verdict is still there (9).

Rules 1 to 7 are each tried on generated visits too, through to the printed reports, and rule 8 on
generated verdicts, through to the export. Lookups, completions, the sides of a synonym, which click
a return belongs to, and clusters' topics are compared with plain models.
