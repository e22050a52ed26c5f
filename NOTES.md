# Notes

## Open questions about the spec
- **What if the guess never comes?** When the guesser leaves or runs out of time, that counts as a
  blank guess: the round closes for no points, and only then is the original shown.
- **Is a word that autocorrect left alone part of "the original"?** The guesser sees it, as part of
  the mangled result, but isn't told which words those are.
- **What is a "word pair"?** Two words in a row, as in "your hat", since the memory is one of
  phrases. It isn't an order to swap one word for another.
- **Should the time that a correction takes be hidden?** It isn't. The table waits for it, and it's
  longer for words that are far from the list, so a guesser with a script could learn a little about
  the original. The difference is a few ms with the built-in list, and about 0.2 s with 400,000
  words. Hiding it would mean making every message as slow as the slowest.
- **Must the server stop a player who cheats with a second connection?** It doesn't, as there's no
  sign-in. Anyone can join the other team during a round, and read or use up its lessons, or pass a
  hint in a name. Seating newcomers only between rounds would stop part of that.
- **Should an idle player lose their seat?** They keep it, and their rounds run out of time. Twelve
  idle connections fill the table until the host restarts the server.
- **Should punctuation separate words?** Only spaces do, so "cat...will" is sent as one word,
  "catwill". The alternative is to split there, at any mark but an apostrophe or a hyphen.

## Rules that must always hold
1. Each word that my partner gets is the best one in the host's list, by the published mix of key
   distance and habit. The mix is the same for every word and every player.
2. Once I've sent my apology, nothing that anyone teaches can change it.
3. Until the guess is in, nobody but me sees my card or what I really typed.
4. The server only slips a few of my letters, and each one to a key that touches it.
5. Only my opponents can teach against me, and only a few pairs for each message.
6. After the guess, we all see the true reason for each word that was replaced.
7. Only my partner can guess, and only once, and we score for just what they got right.

## Other rules
- A newcomer joins the smaller team, or Red if they're level, and may join during a round.
- A name is 1 to 16 letters, and no two at the table differ only by case. One must come within 60 s.
- A player is a connection. Whoever reconnects is a new player, even under the same name.
- Red writes first. A team's players write in the order that they joined, each to the next.
- Any player can deal the next round, and any opponent can use the team's lessons or pass for it.
- Both words of a lesson must be in the word list. The writer's team sees only that one was taught.
- A lesson counts if the server reads it before the message, even after a pass.
- Both words of the offense must be right for its point, and the same goes for the remedy.
- A guess that isn't on the board is refused, and doesn't use up the turn.
- A round ends for no points if its writer runs out of time, or leaves before sending.
- A match can be a draw. The memory carries into the next match, until the table is empty.
- Case, quotes and the marks . , ! ? ; : - ( ) are dropped from words, so "I'll" is "ill". A command
  is refused if a word has over 24 letters, or anything else that isn't a to z, such as "é" or "…".
  Such entries in a word list are skipped.
- The host's list is used as it is. The server logs how many of the cards' words are missing from it.
- A line of over 512 bytes is refused.
- Between rounds, a player's commands are run at 10 a second, and up to 30 can be saved for a burst.
  During a round, nobody's are held back.
- The table takes 30 requests to join in any 10 s, and the rest wait their turn.
- A player who stops reading is disconnected, once 64 KB behind or after a write has waited 60 s.
  While a write to them is waiting, their own lines aren't read.
