# Reviews

## 2027-01-09, at f2133e5: no bug found

Tried on the built server, over real sockets:

- 31,000 random moves in 219 rounds, with players joining and leaving, against a separate model of
  turns, lessons, take-backs, peeks, corrections, the memory and the score. They always agreed.
- Odd lines: tabs, curly quotes, dashes, bytes that aren't UTF-8, 512 and 513 bytes, a half-closed
  connection, lines after `quit`, and names that are taken or malformed.
- A lesson 60 to 400 ms after an apology, while nine players flooded the table, and one 500 ms after
  it, while the server was paused. Neither ever changed the apology.
- A take-back while the writer wasn't reading, a player who never reads, one who misses twice, a
  guesser who leaves, and a shutdown during a round.
- Word lists that are empty, UTF-16, piped, linked, exactly 4 MB and a byte over, and bad options.
  On six 4 MB lists, with a full memory, the slowest message took 1.9 s.

### For the owner to decide

- **A lesson can't be taken back once the apology is sent,** though the ticket allows `unteach` all
  through a round. bo teaches "your hat" and passes, and ann sends. bo's `unteach your hat` then gets
  "The apology has been sent, so it's too late to take that lesson back." So a mistaken lesson stays
  in the memory for later rounds, and a quick writer can leave no time to undo a third lesson. This
  is the open question in NOTES.md. The refusal seems right, since SPEC.md makes a sent message final.

### Gaps that the owner has already accepted

Each of these can be seen, and is as README.md or NOTES.md describes it.

- **A near tie can go to the later lesson.** With a 4 MB list, ann sent 100 `lookup` lines and
  `send cat`, and bo taught "your hat" 10 ms later. It arrived as "hat" in 5 tries of 5, and never
  when he was 60 ms later. Rule 2 in NOTES.md says "never", and doesn't mention README.md's 50 ms.
- **The time that a correction takes hints at the original.** With a 4 MB list, ten words took 7 ms
  if they were at its top, and 730 ms if they were far from all of it. With the built-in list, they
  took 1 ms and 3 ms.
- **A second connection gets around the secrets.** One that's seated with the opponents sees the
  choices, and can teach and pass for them. A name can carry the card, as in "washedcat joins Red."

### What's called proved

Two edits, each made in a scratch copy, left every claim proved. README.md now names both gaps.

- **Sending a `lookup`'s answer to the whole table.** `stet test` passed too, though a writer who
  looked up a word on their card would give it away. The program does keep lookups private today,
  but this needs a claim or a test.
- **Ending each phase a day late.** The clock is only tested.
