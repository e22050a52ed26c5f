# What I Meant to Say

A team word game where you type an apology through an autocorrect that your opponents have been
teaching bad habits. It's a TCP server, which players reach with a line-by-line client such as `nc`.
