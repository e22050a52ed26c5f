# Notes

## Open questions about the spec
- **What if the guess never comes?** When the guesser leaves or runs out of time, that counts as a
  blank guess: the round closes for no points, and only then is the original shown.
- **Is a word that autocorrect left alone part of "the original"?** The guesser sees it, as part of
  the mangled result, but isn't told which words those are.
- **What is a "word pair"?** Two words in a row, as in "your hat", since the memory is one of
  phrases. It isn't an order to swap one word for another.

## Rules that must always hold
1. Each word that my partner gets is the best one in the host's list, by the published mix of key
   distance and habit. The mix is the same for every word and every player.
2. Once I've sent my apology, nothing that anyone teaches can change it.
3. Until the guess is in, nobody but me sees my card or what I really typed.
4. The server only slips a few of my letters, and each one to a key that touches it.
5. Only my opponents can teach against me, and only a few pairs for each message.
6. After the guess, we all see the true reason for each word that was replaced.
7. Only my partner can guess, and only once, and we score for just what they got right.
