# What I Meant to Say

A team word game where you type an apology through an autocorrect that your opponents have been
teaching bad habits. It's a TCP server, which players reach with a line-by-line client such as `nc`.

## Playing

    stet build
    tmp/main --listen 127.0.0.1:9000

Then 4 to 12 players each run `nc 127.0.0.1 9000`, give a name, and one types `start`. To let other
machines in, listen on `0.0.0.0:9000`. There's one table and no sign-in, so it's for a network of
friends, and nothing is saved.

| Option | Default | |
|-|-|-|
| `--words FILE` | 2,500 everyday words | The word list, up to 4 MB, one word to a line. Put common words first. |
| `--turns N` | 4 | How many messages each team sends in a match |
| `--clock TIME` | 90s | How long teaching, writing and guessing may each take |

In each round, everyone sees the choices, and the writer is secretly dealt one for each blank:

    I [washed mashed smashed stashed] your [cat car hat rat].
    I will [bake make fake take] you a [cake cape cave lake].

1. The opponents teach up to three pairs of words, as in `teach your hat`, or `pass`.
2. The writer has ten words: `send Sorry I washed your cat. Will bake you a cake!`
3. The partner reads the mangled result, and tries `guess washed hat bake cake`. The offense is
   worth a point, and so is the remedy.
4. Everyone sees the original, and why each word was replaced:

       cat -> hat: force of habit.
           hat costs -7: keys 4 - habit 11 (bo taught "your hat")
           cat costs 0: keys 0 - habit 0

`help` lists the other commands, and `rules` prints the mix below.

## The published mix

One word in three, rounded up, has one letter slipped to a key that touches it on a QWERTY keyboard.
Then, from left to right, each word becomes the one in the list with the lowest **keys − habit**. A
tie goes to the earlier word in the list.

- **Keys** is the cheapest way to turn what was typed into that word. Changing a letter to a key that
  touches it costs 2. Any other change, or adding or dropping a letter, costs 4.
- **Habit** is the strongest pull of any remembered pair that ends in that word, or else 0.

| A pair that was | when the corrected word before is the pair's first | anywhere else |
|-|-|-|
| taught | 11 | 5 |
| overheard in an earlier corrected message | 3 | 1 |

Both teams share the memory, which holds the last 40 pairs, so your lessons lie in wait for you too.
A lesson that's taught after the message was sent only affects later rounds.

## What's proved

These are proved of the game's rules, for every call that returns:

- Each word of a sent message is the best in the list by the mix above, given the memory from before
  the round and the lessons so far. The costs and the pair that are recorded as its reason are true.
- Slipping changes exactly a third of the words, rounded up, each by one letter to a neighboring key.
- Nothing that's done in a round, including teaching, changes its message once it has been sent.
- For everyone but the writer, the view of a round depends on neither the card nor the original,
  apart from the corrected words. Each move that hands out the original also closes the round.
- A round takes lessons only from opponents, and at most three. It takes a message only from its
  writer, and a guess only from its guesser. Only the exact card scores both points.

These are only tested:

- The table of which keys touch, and what goes into the memory between rounds.
- That the text sent to each player comes from their own view, and the wording of the explanations.
- Reading commands and word lists, taking turns, one-point scores, the clock, and players who race,
  flood or leave.

test/match.py also plays the built server, and checks its corrections against a separate model. On
the largest and slowest kind of word list, a message takes about 1.5 s, and the table waits for it.
