# What I Meant to Say

This is a word game for two teams, with 4 to 12 players in all. You have to get a secret offense and
a promised remedy across to your partner in a short apology. But the apology goes through an
autocorrect, which your opponents have been teaching bad habits.

One person hosts the server, and everyone connects with a line-by-line client such as `nc`. There's
one table and no sign-in, so it's meant for a network of friends. Nothing is saved.

## Hosting

Build the server and start it:

    stet build
    tmp/main --listen 127.0.0.1:9000

To let other machines in, listen on `0.0.0.0:9000`. There are three more options:

| Option | Default | What it sets |
|-|-|-|
| `--words FILE` | 2,500 everyday words | The word list, up to 4 MB, one word to a line. Put common words first. |
| `--turns N` | 4 | How many messages each team sends in a match, from 1 to 100. |
| `--clock TIME` | 90s | How long teaching, writing and guessing may each take, from 1s to 24h. |

The table waits while a message is corrected, which takes 2 to 3 s on the largest and slowest lists.

## A first round

You can play this round by yourself. Start the server with a list of five words and a slow clock:

    stet build
    printf '%s\n' sorry about your kitten mitten > tmp/five.txt
    tmp/main --listen 127.0.0.1:9000 --words tmp/five.txt --clock 10m

It logs that 182 words on the cards aren't in the list, which doesn't matter here. In each of four more
terminals, run `nc 127.0.0.1 9000`, and give the names ann, bo, cy and di, in that order. That makes
ann and cy the Red team, and bo and di the Blue team.

**Below, a line that's marked `~` varies,** since the card, the choices and the slips are random. The
others are always the same. The server doesn't print the mark.

ann types `start`, and is dealt a secret card:

      Round 1 of 8: ann owes cy an apology.
        I ____ your ____.
        I will ____ you a ____.
    ~ Your secret: I tricked your bird. I will grow you a candle.
      Blue is teaching the autocorrect. [600s left]

Her partner, cy, sees only the blanks. Her opponents see four choices for each:

      Round 1 of 8: ann owes cy an apology.
    ~   I [tickled pickled tricked tackled] your [board beard bread bird].
    ~   I will [grow draw throw brew] you a [castle canoe camel candle].
      Teach it up to 3 pairs: teach WORD WORD, or pass. [600s left]

bo types `teach your mitten`, and then `pass`. In a real game, ann would now use the words on her card.
Here she types `send Sorry about your kitten!`, and cy reads:

      ann says: "sorry about your mitten"
        I ____ your ____.
        I will ____ you a ____.
      A right part is worth 2 points blind, or 1 if you see its choices first: peek offense or peek remedy
      Fill in the blanks: guess WORD WORD WORD WORD [600s left]

cy types `guess lost mitten knit scarf`, and everyone sees what happened:

      cy guesses: I lost your mitten. I will knit you a scarf.
    ~   I [tickled pickled tricked tackled] your [board beard bread bird].
    ~   I will [grow draw throw brew] you a [castle canoe camel candle].
    ~ The card was: I tricked your bird. I will grow you a candle.
      bo taught "your mitten".
        meant:     sorry about your kitten
    ~   slipped:   sorrg about your kitren
        corrected: sorry about your mitten
    ~   sorry -> sorrg -> sorry: the slip was repaired.
    ~       sorry costs 2: keys 2 - habit 0
    ~   kitten -> kitren -> mitten: force of habit.
    ~       mitten costs -7: keys 4 - habit 11 (bo taught "your mitten")
    ~       kitten costs 2: keys 2 - habit 0
      The offense is wrong (blind), and the remedy is wrong (blind): 0 points for Red.
      Red 0, Blue 0. Type start for round 2 of 8.

Each word that slipped or was replaced gets its own reason, so you may see three where this has two.

## How to play

The teams take turns, and the one with more points at the end of the match wins. Anyone can type
`start` to deal the next round. `help` lists all the commands, and `rules` prints the mix below.

1. **The opponents teach** up to three pairs of words, as in `teach your hat`, or they `pass`. A pair
   is two words in a row, and not an order to swap one for the other.
2. **The writer sends** an apology of up to ten words. The partner reads the corrected words, with
   nothing to mark which were changed.
3. **The partner may peek** once it has come, while the clock runs on. `peek offense`, `peek remedy`,
   or `peek` for both, shows their team those choices for the rest of the round.
4. **The partner guesses** all four blanks. The offense and the remedy are each right if both of their
   words are the card's. That's worth 2 points if it was guessed blind, and 1 if it was peeked at.
   After a peek, a guess that isn't among that part's choices is refused, and they can try again.

Anyone on the teaching team can take back one of the round's lessons, as in `unteach your hat`, and
the team can do that three times a round. It's then as if that lesson had never been taught, and they
have it to spend again. If the pair was taught twice, only the latest goes. The clock runs on, and only
the teaching team is told which pair it was. Once the apology is sent, the lessons that came before it
have to stay, since it's been corrected by them.

A round ends for no points if the writer or guesser runs out of time, the guesser leaves, or the writer
leaves before sending. Running out of time is also a miss for that player. One who misses twice, and
types nothing in between, loses their seat. They may join again as a newcomer.

## The published mix

One word in three, rounded up, has one letter slipped to a key that touches it on a QWERTY keyboard.
Then, from left to right, each word becomes the one in the list with the lowest **keys − habit**. A
tie goes to the earlier word in the list.

- **Keys** is the cheapest way to turn what was typed into that word. Changing a letter to a key that
  touches it costs 2. Any other change, or adding or dropping a letter, costs 4.
- **Habit** is the strongest pull of any remembered pair that ends in that word, or else 0.

| A pair that was | when the corrected word before is the pair's first | anywhere else |
|-|-|-|
| taught | 11 | 5 |
| overheard in an earlier corrected message | 3 | 1 |

Both teams share the memory, which holds the last 40 pairs, so your lessons lie in wait for you too.
It lasts until the table is empty. A lesson that's taught after the message was sent only affects
later rounds.

## When the server is held up

The host's machine may stall, or the server may be busy, and it can't tell when a line that's waiting
arrived. **Moves that were waiting together count in the order that it reads them,** which may not be
the order in which they were typed. There are two exceptions:

- **Before time is called,** the lines that the writer or guesser has waiting are run, and a move among
  them counts.
- **Before a lesson is taught or taken back,** the lines that the writer has waiting are run. If the
  apology is among them, the lesson or take-back is too late for it, even if it was typed first.

So that nobody can hold up the table, **the limit is 200 lines,** counting the move itself, or as many
as can be read in 50 ms if that's more. And a player who has stopped reading the replies is waited for
only a quarter of a second. After that, time is called, or the lesson or take-back goes ahead. An
apology that may have been waiting by then is refused, and the writer can send it again.

A wait of up to 50 ms is a near tie, which may go either way.

## What's proved, and what's only tested

The proofs cover the game's rules, from when a command has been read to when its replies are queued for
each player. They don't cover the network, how long a reply takes, or what a crash does.

**Corrections are proved to follow the published mix,** with just the slips and the memory that it
describes. A message that the game has taken never changes. The reason that's given for each replaced
word is true, and so are its costs and the marks on lessons that came too late. The table of which keys
touch is only tested.

**Secrets are proved to last until the round ends.** Apart from the corrected words, nothing that's sent
to anyone but the writer depends on the card or the original. Apart from those words and the writer's
card, nothing that's sent to the writer's team depends on choices that haven't been peeked at. Nobody
else is sent anything for your `lookup`, `look`, `who`, `habits`, `rules` or `help`.

Less is proved of lessons: the writer's team gets the same notice and the same `look` whichever pair is
taken back. It's only tested that they can't tell which pairs were taught, or work out later which were
taken back, and that nobody else hears of a refused `unteach`. That the deal is even and can't be
predicted, and that the order of the choices gives nothing away, is only tested too.

**Moves and scores are proved to follow the rules.** A lesson, take-back, apology, peek or guess is
accepted just when the rules allow it, and a refused one leaves the game as it was. The one exception
is an apology that may have arrived before an accepted lesson or take-back, which is always refused. A
lesson that's taken back leaves no trace in a correction or the memory. Each part earns the right points
for the writer's team, and the team with more is named the winner. A miss goes only to the player whose
time ran out, and nobody is dismissed with fewer than two.

**Timing, connections and wording are only tested.** That includes:

- which move came first, with the limits above, and working out when a command can have arrived
- that each phase gets its time, whose turn it is, and when a match is over
- that typing clears a player's misses, and that one who is away is told goodbye and leaves
- that each connection acts as its own player and gets only that player's replies, even when players
  race, flood or stop reading
- reading commands and word lists, the words and order of refusals, and how everything is printed,
  including putting the explanation together and announcing it

The limits on a word, a name, an apology and the options are checked as they're read.

**Some ways to give away a secret aren't covered at all.** A player can type one into another move, as
when an opponent teaches one of the choices. The server doesn't police names or second connections. Nor
does it hide the time that a correction takes, which is longer for words that are far from the list.

To check all this, run `stet prove` and `stet test --scripts`. The scripts play the built server, compare
its corrections with a separate model, and pause and flood it to see which moves still count.
