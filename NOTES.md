# Notes

## Open questions about the spec
None.

## Rules that must always hold
1. Each word that my partner gets is the best one in the host's list, by the published mix of key
   distance and habit. The mix is the same for every word and every player.
2. The server only slips a few of my letters, and each one to a key that touches it.
3. Only my opponents can teach against me or take a lesson back, and they have only a few pairs for
   each message. A lesson that they take back has no effect on any apology, in that round or a later
   one, and my team can't tell which pair it was.
4. A lesson taught or taken back after my apology reached the server never changes what my partner
   reads, whatever I typed before it, however far behind I am in reading, and however long the server
   stalls. A wait of up to 50 ms is a near tie, which may go either way.
5. If I read normally, an apology or guess that I sent in time isn't lost to the clock, within the
   limit in README.md.
6. Until the guess is in, nobody but me sees my card or what I really typed.
7. On our turn, until we peek at a part or the round ends, the server tells my team nothing about
   that part's choices, beyond the writer's card and the corrected apology. That goes for refusals
   too.
8. Nobody else learns what I looked up, or hears of my `look`, `who`, `habits`, `rules` or `help`.
9. Only my partner can guess, and only once. We score just for a part whose two words they got
   right: 2 points if they didn't peek at it, and 1 if they did.
10. After the guess, we all see the true reason for each word that was replaced.
11. I lose my seat for being away only when my time has run out twice, and I've typed nothing in
    between.

## Other rules

### The table
- A player is a connection, so whoever reconnects is a new player, even under the same name.
- A name is 1 to 16 letters, and no two at the table differ only by case. One must come within 60 s.
- A newcomer joins the smaller team, or Red if they're level. They may join during a round, and then
  they see the same choices as their team, and can teach at once.
- Red writes first. A team's players write in the order that they joined, each to the next.
- A match can be a draw. Misses carry into the next one.
- Running out of time to teach is nobody's miss. Any line that isn't blank clears a player's misses,
  even one that's refused, too long or still waiting to be read. At a second miss, the round is
  explained before the player is told goodbye.

### A round
- Each blank of a card is dealt independently and evenly. Its choices are in the same order for
  everyone, which is new for each round.
- Both words of a lesson must be in the word list. The writer's team is told only who taught or took
  back a lesson, and how many are left.
- Any opponent can use the team's lessons, or pass for it. A lesson that comes after a pass still
  counts if it's before the message, and a take-back never makes the writer wait again.
- An `unteach` is refused, in this order, if it isn't two words, no round is on, it's from the writer's
  team, the pair isn't among the round's lessons, the team has taken back three, or the lesson came
  before a message that's been sent, whether or not it changed a word.
- Everyone is told of the parts that a peek newly shows, and one that would show nothing new is
  refused. `peek` with anything after it but `offense` or `remedy` is always told how to type it.
- For a blind part, a guess may have any two words, even ones that aren't in the word list.
- A round that ends without a guess is explained like any other, with its choices just before the card.

### Waiting lines
- The writer's waiting lines go before a lesson during the teaching too, so an apology that's among
  them is told that the opponents are still teaching.
- While an opponent's `teach` or `unteach` waits for the writer's lines, so do that opponent's later
  commands. Lessons and take-backs keep the order in which they were read, but a teammate's `pass` may
  go ahead of one.
- An apology that's left waiting behind a lesson is refused for that lesson, even if it or another
  one was also taken back during the wait.
- Blank lines count toward the limit on waiting lines, and one that's too long counts once for each
  512 bytes or part of that. The lines that count may include some that came just after the deadline.

### Words and lines
- A command's name ends at the first space or tab, so `send,sorry` isn't a command. In what follows,
  the marks . , ! ? ; : ( ) " “ ” … — – separate words as a space does. Case, apostrophes and hyphens
  are dropped, so "I'll" is "ill". The limit on words applies after that, and a command is refused
  unless each word is then 1 to 24 letters from a to z.
- In a word list, only spaces and lines separate entries. Case, quotes, apostrophes and the marks
  . , ! ? ; : - ( ) are dropped, so "a.m." is "am". An entry is skipped unless that leaves 1 to 24
  letters from a to z. The server logs how many were skipped, and how many of the cards' words are
  missing, which it doesn't add.
- A line of over 512 bytes is refused.
- Between rounds, a player's commands are run at 10 a second, and up to 30 can be saved for a burst.
  During a round, nobody's are held back.
- The table takes 30 requests to join in any 10 s, and the rest wait their turn.
- A player who stops reading is disconnected, once 64 KB behind or after a write has waited 60 s.
  While a write to them is waiting, their own lines aren't read, so their lesson, take-back or guess
  may come too late.
