# Reviews

## 2027-01-07, at commit 7d4216d
No bug found.

### What I tried
- The built program in a terminal, against both opponents, through to arrests and endings: Ctrl-X
  early, twice running and at the last question, Ctrl-R, and scrolling an ending with 35 companions.
- About 80 wordings of times, places and names, pasted control characters, and a pasted list of 3,000
  names, which took 3 seconds.
- An accusation and an ending resized from 1 by 1 to 300 by 80, and odd night numbers.
- 3,000 random interviews in a throwaway test, 2,634 of them with a change of story. None panicked
  or lacked a safe answer, all ended, and every list of stays could be rowed.

### For the owner to decide
Each of these follows a rule or a gap that NOTES.md or README.md names, but could hurt a player. All
are on night 7, against the officer unless they say otherwise.

1. **A struck answer lives on in the answer that went back over it** (NOTES.md, open question 1).
   Answer `Culver until 2 with only Tom`, `the inn from 10:20 until 11 with only Silas`, `at sea`,
   `the chapel until 3:10 alone`, `Brackby`, `at sea`, `Tom at Culver`, `Brackby` and
   `Fulmar from 9:30 until 10:10 alone`. He quotes question 2 and offers Ctrl-X. Pressing it gets you
   arrested again, over "I was at Brackby (the inn) at 10:25pm". He took the inn and that minute from
   the struck answer, and you typed only `Brackby`.

   With `10:40` for `10:20` and `9:50` for `9:30`, the change works. But the ending then lists
   "Brackby the inn", and counts 2 places, though you typed the inn only in the struck answer. The
   ticket wants that answer treated as never given. Should its retellings be struck with it?
2. **"My wife" is taken for "his wife" or "Silas' wife".** Answer
   `Culver until 2 with only Tom and his wife`, `the inn until 11 with Silas`, `at sea`,
   `the chapel until 3:10 alone`, `Brackby` and `at sea`. Asked who was with you at 1:55am, say
   `Tom and my wife at Culver`. He takes her for Tom's wife, and the changed story passes. So it does
   with `Silas' wife` in the first answer, while `Tom's wife` gets you arrested. Once he has heard of
   "his wife", the Inspector refuses `my wife` for a hole, with "Nobody there is new to me". The rule
   for part of a name guards only words that end in "'s". Should it guard "his", "her" and "s'" too?
3. **Some everyday wordings of a time become a made-up place.** The preview shows each, with no
   objection.
   - At question 1, `Culver from 12 midnight till 2 with Tom` is "Culver (from 12 midnight) from 1:45am
     until 2:00am", which loses the start.
   - `Culver until 2 in the morning with Tom` makes up a place called "in the morning".
   - At question 2, `the inn until 11 by myself` makes up "the inn until 11", and leaves the end blank.
     `until half-past eleven` and `until eleven playing cards` go the same way.
4. **Some made-up places are taken for the sea.** At question 3, `at Sea View` and `a rowing club` are
   each previewed as "I was at sea at 12:20am".
5. **Two departures from the ticket,** both in NOTES.md. After a change at the officer's question 14,
   the ending comes without "He strikes out your answer to question 3". And the Inspector doesn't offer
   Ctrl-X for a long time at sea (open question 2), which I saw only by running its test.
