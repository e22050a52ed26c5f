# Reviews

## 2027-01-09, at f2133e5: no bug found

Tried on the built server, over real sockets:

- 31,000 random moves in 219 rounds, with players joining and leaving, against a separate model of
  turns, lessons, take-backs, peeks, corrections, the memory and the score. They always agreed.
- Odd lines: tabs, curly quotes, dashes, bytes that aren't UTF-8, 512 and 513 bytes, a half-closed
  connection, lines after `quit`, and names that are taken or malformed.
- A lesson 60 to 400 ms after an apology, while nine players flooded the table, and one 500 ms after
  it, while the server was paused. Neither ever changed the apology.
- A take-back while the writer wasn't reading, a player who never reads, one who misses twice, a
  guesser who leaves, and a shutdown during a round.
- Word lists that are empty, UTF-16, piped, linked, exactly 4 MB and a byte over, and bad options.
  On six 4 MB lists, with a full memory, the slowest message took 1.9 s.

### For the owner to decide

- **A lesson can't be taken back once the apology is sent,** though the ticket allows `unteach` all
  through a round. bo teaches "your hat" and passes, and ann sends. bo's `unteach your hat` then gets
  "The apology has been sent, so it's too late to take that lesson back." So a mistaken lesson stays
  in the memory for later rounds, and a quick writer can leave no time to undo a third lesson. This
  is the open question in NOTES.md. The refusal seems right, since SPEC.md makes a sent message final.

### Gaps that the owner has already accepted

Each of these can be seen, and is as README.md or NOTES.md describes it.

- **A near tie can go to the later lesson.** With a 4 MB list, ann sent 100 `lookup` lines and
  `send cat`, and bo taught "your hat" 10 ms later. It arrived as "hat" in 5 tries of 5, and never
  when he was 60 ms later. Rule 2 in NOTES.md says "never", and doesn't mention README.md's 50 ms.
- **The time that a correction takes hints at the original.** With a 4 MB list, ten words took 7 ms
  if they were at its top, and 730 ms if they were far from all of it. With the built-in list, they
  took 1 ms and 3 ms.
- **A second connection gets around the secrets.** One that's seated with the opponents sees the
  choices, and can teach and pass for them. A name can carry the card, as in "washedcat joins Red."

### What's called proved

Two edits, each made in a scratch copy, left every claim proved. README.md now names both gaps.

- **Sending a `lookup`'s answer to the whole table.** `stet test` passed too, though a writer who
  looked up a word on their card would give it away. The program does keep lookups private today,
  but this needs a claim or a test.
- **Ending each phase a day late.** The clock is only tested.

## 2027-01-09, at e3b9b06: two bugs in which move came first

Both need the server to be held up for a moment, and one player to send two lines in that time. In
each case ann, bo, cy and di join in that order, ann types `start`, and everyone reads normally.

### Bugs, worst first

**1. After a pause in the server, a later lesson changes an apology that was already sent.**

- Input: the word list is cat, hat, your, and bo passes. The server is paused with SIGSTOP. ann types
  `lookup cat`, and 1 s later `send cat`. After 2 s more, bo types `teach your hat`. The server is
  resumed with SIGCONT.
- Right answer: cy reads "cat" and the lesson is too late, or else ann is told to send it again.
  SPEC.md says that teaching done after a message is sent can't affect it, as does rule 2 in NOTES.md.
  2 s is far past README.md's near tie of 50 ms.
- What it did: `ann says: "hat"`, with no warning, in 3 tries of 3. The explanation lists bo's lesson
  as in time, and blames "force of habit". A blank line in place of the `lookup` does the same (5 of
  5, with the lesson 500 ms late). With no line before the `send`, or no pause, cy reads "cat".
- A take-back overtakes it too. bo teaches "your hat" and passes. In the pause, ann sends a blank line
  and `send cat`, and 500 ms later bo types `unteach your hat`. That's accepted, and cy reads "cat"
  (3 of 3). It should be "hat", or ann should be told to send it again.
- I saw this only by pausing the process. Floods and a busy processor didn't bring it about.

**2. A lesson or a guess that came in time is treated as late, if its player sent a line just before.**

README.md says that no later move overtakes the lesson, message or guess of a player who reads
normally, near ties aside. NOTES.md says that a lesson that comes before the message counts.

- With no pause, and a 4 MB list of 400,000 words: bo teaches two pairs and passes, and ann sends ten
  long words, which take 0.6 s to correct. Meanwhile di types `look` and `teach your hat`, and 350 ms
  later bo types `teach your cat`. The last lesson should be di's, but bo got it (3 of 3). Without the
  `look`, di got it.
- With a pause, and the three-word list: bo passes, and in the pause types `lookup hat` and
  `teach your hat`. 500 ms later ann types `send cat`. cy should read "hat", but read "cat", and the
  lesson was "too late for this message" (3 of 3). It went the same way with no pause on the 4 MB
  list, when bo's lesson followed 1,000 `lookup` lines and ann was 100 ms later, but not with 100 lines.
- With a pause, and `--clock 2s`: just after the apology comes, cy types `look` and the right guess,
  and the server is resumed after the deadline. Red should get 4 points, as it does without the
  `look`. It got "Time's up." and 0 points (3 of 3).

### Also tried, and found right

- 1,000 rounds at a table of twelve with `--turns 100`: the turns, the score from match to match, the
  spread of cards, choices and slips, and the server's memory, which stayed under 5 MB.
- Twelve real minutes of silence during a round, with an apology and a long line each half typed.
- A lesson 60 to 400 ms after an apology, while up to eight players flooded a 4 MB list with lookups,
  and 100 ms after it, while up to 1,000 connections with no name flooded the server.
- 400 silent connections with only 256 files allowed, a line that went on for 14 s, and lines of 511
  to 1,025 bytes, whole or split before their last byte, ending in LF or CR LF.
- A guesser who hangs up straight after guessing, names such as "GET", and SIGINT during a round.
- One connection that keeps asking for a taken name. A newcomer waited 10 s, as NOTES.md allows.
