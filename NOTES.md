# Notes

## Open questions about the spec
None.

## Rules that must always hold
1. Each word that my partner gets is the best one in the host's list, by the published mix of key
   distance and habit. The mix is the same for every word and every player.
2. A lesson taught or taken back after my apology reached the server never changes what my partner
   reads, whatever I typed before it, however far behind I am in reading, and however long the server
   stalls. A wait of up to 50 ms is a near tie, which may go either way.
3. Until the guess is in, nobody but me sees my card or what I really typed.
4. The server only slips a few of my letters, and each one to a key that touches it.
5. Only my opponents can teach against me, and only a few pairs for each message.
6. After the guess, we all see the true reason for each word that was replaced.
7. Only my partner can guess, and only once, and we score for just what they got right.
8. I lose my seat for being away only when my time has run out twice, and I've typed nothing in
   between.
9. On our turn, until we peek at a part or the round ends, the server tells my team nothing about
   that part's choices, beyond the writer's card and the corrected apology. That goes for refusals
   too.
10. A part earns 2 points only if my partner got both of its words without peeking at it, and 1 only
    if they got both after peeking.
11. A lesson that has been taken back has no effect on any apology, in that round or a later one.
12. Only my team can take back our lessons, and the writer's team can't tell which pair it was.
13. Nobody else learns what I looked up, or hears of my `look`, `who`, `habits`, `rules` or `help`.
14. If I read normally, an apology or guess that I sent in time isn't lost to the clock, within the
    limit in README.md.

## Other rules
- This is a game for friends, so it doesn't police second connections or names.
- A newcomer joins the smaller team, or Red if they're level. They may join during a round, and can
  teach at once.
- A name is 1 to 16 letters, and no two at the table differ only by case. One must come within 60 s.
- A player is a connection. Whoever reconnects is a new player, even under the same name.
- Red writes first. A team's players write in the order that they joined, each to the next.
- Each blank of a card is dealt independently and evenly. Its choices are put in a fresh random order
  for each round, which is the same for everyone, and says nothing about the card.
- Whoever joins during a round sees the same choices as the rest of their team.
- Any player can deal the next round, and any opponent can use the team's lessons or pass for it.
- A pair is two words in a row, as in "your hat". It isn't an order to swap one word for another.
- Both words of a lesson must be in the word list. The writer's team sees only that one was taught.
- A lesson that comes before the message counts, even after a pass, unless it's taken back first, or
  the two were waiting to be read together.
- Any opponent can take back any of the round's lessons, whoever taught it. Of a pair that was taught
  more than once, only the latest goes. The others keep their order, and the team can spend it again.
- A team can take back three lessons in a round. That never restarts the clock, or makes a writer who
  has been told to begin wait again.
- The teaching team is told which pair was taken back. The writer's team is told only who did it, and
  how many lessons are left.
- An `unteach` is refused, in this order, if it isn't two words, no round is on, it's from the writer's
  team, the pair isn't among the round's lessons, the team has taken back three, or the lesson came
  before a message that's been sent. A lesson that was too late for the message can still be taken back.
- Once the apology is sent, a lesson that came before it stays whether or not it changed a word, since
  the answer would otherwise tell of the original.
- An apology that's left waiting behind a lesson is refused even if that lesson was also taken back
  during the wait, since the apology may have arrived between the two.
- The writer's waiting lines go before a lesson during the teaching too, so an apology that's among
  them is told that the opponents are still teaching.
- While an opponent's `teach` or `unteach` waits for the writer's lines, so do that opponent's later
  commands. Lessons and take-backs keep the order in which they were read, but a teammate's `pass` may
  go ahead of one.
- Blank lines count toward the limit on waiting lines, and one that's too long counts once for each
  512 bytes or part of that. The lines that count may include some that came just after the deadline.
- Words that the autocorrect left alone reach the guesser unmarked.
- The time that a correction takes isn't hidden, though it's longer for words far from the list.
- Only the guesser can peek, and only once the apology has come. Everyone is told of the parts that
  are newly shown, and a peek that would show nothing new is refused. Each round starts with nothing
  peeked at.
- `peek` with anything after it but `offense` or `remedy` is told how to type it, whoever sends it
  and whenever. That goes for digits and symbols too.
- A peek doesn't restart the clock, and isn't a guess, so the guesser can still get a miss.
- A guess is refused, and doesn't use up the turn, if a word for a part that was peeked at isn't among
  its blank's choices. For a blind part any two words are taken, even if they aren't in the word list.
- However a round ends, everyone is shown its choices, just before the card.
- A guess that never comes, because the guesser leaves or runs out of time, is a blank guess. The
  round closes for no points, and only then is the original shown.
- A round ends for no points if its writer runs out of time, or leaves before sending.
- A miss is the writer's or the guesser's alone, and running out of time to teach is nobody's. Any
  line that isn't blank clears a player's misses, even one that's refused or too long. Misses carry
  into the next match. Silence alone never costs a seat.
- At a second miss, the round is explained first, and then the player is told goodbye and leaves. If
  lines of theirs are still waiting to be read, those are read first, and may clear their misses.
- The team with more points wins, and a match can be a draw.
- The memory carries into the next match, until the table is empty.
- A command's name ends at the first space or tab, so `send,sorry` isn't a command. In what follows,
  the marks . , ! ? ; : ( ) " “ ” … — – separate words as a space does. Case, apostrophes and hyphens
  are dropped, so "I'll" is "ill". The limits on words and letters apply after that.
- A command is refused if a word has over 24 letters, or anything else that isn't a to z, such as
  "é" or "/".
- In a word list, only spaces and lines separate entries. Case, quotes, apostrophes and the marks
  . , ! ? ; : - ( ) are dropped, so "a.m." is "am". An entry is skipped unless that leaves 1 to 24
  letters from a to z.
- The host's list is used as it is. The server logs how many of the cards' words are missing from it.
- A line of over 512 bytes is refused.
- Between rounds, a player's commands are run at 10 a second, and up to 30 can be saved for a burst.
  During a round, nobody's are held back.
- The table takes 30 requests to join in any 10 s, and the rest wait their turn.
- A player who stops reading is disconnected, once 64 KB behind or after a write has waited 60 s.
  While a write to them is waiting, their own lines aren't read, so their lesson, take-back or guess
  may come too late.
