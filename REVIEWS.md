# Reviews

## 2027-01-07, at commit 7d4216d
No bug found.

### What I tried
- The built program in a terminal, against both opponents, through to arrests and endings: Ctrl-X
  early, twice running and at the last question, Ctrl-R, and scrolling an ending with 35 companions.
- About 80 wordings of times, places and names, pasted control characters, and a pasted list of 3,000
  names, which took 3 seconds.
- An accusation and an ending resized from 1 by 1 to 300 by 80, and odd night numbers.
- 3,000 random interviews in a throwaway test, 2,634 of them with a change of story. None panicked
  or lacked a safe answer, all ended, and every list of stays could be rowed.

### For the owner to decide
Each of these follows a rule or a gap that NOTES.md or README.md names, but could hurt a player. All
are on night 7, against the officer unless they say otherwise.

1. **A struck answer lives on in the answer that went back over it** (NOTES.md, open question 1).
   Answer `Culver until 2 with only Tom`, `the inn from 10:20 until 11 with only Silas`, `at sea`,
   `the chapel until 3:10 alone`, `Brackby`, `at sea`, `Tom at Culver`, `Brackby` and
   `Fulmar from 9:30 until 10:10 alone`. He quotes question 2 and offers Ctrl-X. Pressing it gets you
   arrested again, over "I was at Brackby (the inn) at 10:25pm". He took the inn and that minute from
   the struck answer, and you typed only `Brackby`.

   With `10:40` for `10:20` and `9:50` for `9:30`, the change works. But the ending then lists
   "Brackby the inn", and counts 2 places, though you typed the inn only in the struck answer. The
   ticket wants that answer treated as never given. Should its retellings be struck with it?
2. **"My wife" is taken for "his wife" or "Silas' wife".** Answer
   `Culver until 2 with only Tom and his wife`, `the inn until 11 with Silas`, `at sea`,
   `the chapel until 3:10 alone`, `Brackby` and `at sea`. Asked who was with you at 1:55am, say
   `Tom and my wife at Culver`. He takes her for Tom's wife, and the changed story passes. So it does
   with `Silas' wife` in the first answer, while `Tom's wife` gets you arrested. Once he has heard of
   "his wife", the Inspector refuses `my wife` for a hole, with "Nobody there is new to me". The rule
   for part of a name guards only words that end in "'s". Should it guard "his", "her" and "s'" too?
3. **Some everyday wordings of a time become a made-up place.** The preview shows each, with no
   objection.
   - At question 1, `Culver from 12 midnight till 2 with Tom` is "Culver (from 12 midnight) from 1:45am
     until 2:00am", which loses the start.
   - `Culver until 2 in the morning with Tom` makes up a place called "in the morning".
   - At question 2, `the inn until 11 by myself` makes up "the inn until 11", and leaves the end blank.
     `until half-past eleven` and `until eleven playing cards` go the same way.
4. **Some made-up places are taken for the sea.** At question 3, `at Sea View` and `a rowing club` are
   each previewed as "I was at sea at 12:20am".
5. **Two departures from the ticket,** both in NOTES.md. After a change at the officer's question 14,
   the ending comes without "He strikes out your answer to question 3". And the Inspector doesn't offer
   Ctrl-X for a long time at sea (open question 2), which I saw only by running its test.

## 2027-01-07, at commit 8d35821
Three bugs found. All inputs are on night 7, against the officer unless they say otherwise.

### What I tried
All in the built program, looking where the review above didn't:
- About 120 wordings, most of them in answer to his follow-ups, and one list of people in two orders.
- The ending's counts against its list of stays, and endings with 100, 500 and 2,000 companions.
- The ticket's cases 1 and 2, and an accusation and Ctrl-R at 40 by 20.
- Ctrl-Z and `fg`, a hang-up, piped input and output, `TERM=dumb`, wide characters, and whether undo
  or history keys bring back an old answer. None of these went wrong.

### Bugs, worst first
The preview shows the misreading in 1 and 2, with no objection.

1. **An ordinary name is cut short and the rest of the list is dropped, so a story that you keep to
   gets you arrested.** Answer `Culver until 2`, `the dancing master and Tom`,
   `the inn until 11 with only Silas`, `at sea`, `the chapel until 3:10 alone`, `Brackby`, `at sea` and
   `Tom and the dancing master at Culver`.
   - Right: both lists are the same two people, so he goes on, or else he objects to the name. README.md
     says "Any other words make a name", and NOTES.md that two names in a list are two people in either
     order, and that you're accused only when your statements can't all be true.
   - Seen: he writes "with the and nobody else", and arrests you at question 7: "So at 1:55am Tom was
     with you, and wasn't." `my brother in law and Tom` gets you arrested in the same way.
   - It also lets a changed story pass. Give just `the dancing master` at question 1, and
     `the singing nun at Culver` at question 7. Both are someone called "the", and he nods.
2. **A length of time that he can only partly read is taken as that part.** Answer `Culver`,
   `for 1 hr 30 mins` and `Tom`.
   - Right: he reads 90 minutes, or objects. NOTES.md says that he "objects to a length of time that he
     can only partly read". With `1 hour 30 mins` he arrests you, since you were at Dunlin at 3:10am.
   - Seen: he takes 30 minutes, "from 1:45am until 2:15am", and goes on to question 2. The Inspector
     reads it the same way, so his limit of 60 minutes doesn't stop it. `for 2 hrs 15 minutes` is 15
     minutes, and `for 1 hour 30mins` is 60.
3. **The ending counts places of one name in different harbors as one.** Answer
   `the inn in Culver until 2 with only Tom`, `the inn until 11 with only Silas`, `at sea`,
   `the inn until 3:10 alone`, `Brackby`, `at sea`, `alone at Dunlin`, `Culver`, `at sea`, `no`, `Culver`,
   `10:45 at Brackby`, `alone at Dunlin` and `Tom at Culver`.
   - Right: 3 places. NOTES.md says that two harbors may each have a place of the same name, and he
     himself says "Two places of that name on one coast" at question 2.
   - Seen: the ending lists an inn at Brackby, Culver and Dunlin, and says "You made up 1 person and
     1 place."

### For the owner to decide
Each follows a gap that NOTES.md or README.md names.

1. **Some everyday times are read as other times.** Answer `Culver`, so that he asks "Until when did
   you stay?" `quarter till two` is 2:00am, and `10 to 2` is "from 10:00pm until 2:00am". After
   `Culver until 2`, `Tom, for an hour` moves the end to 2:45am, where one answer would count back.
2. **Filler words become people and places.** After the ticket's opening, the Inspector's preview takes
   `Brackby from 11:05 until 12 with Tom along with Silas` to have someone new, "Tom Along". Asked where
   Silas was, `He was at Brackby` adds a place to the ending's count, though none to its list. Names
   that are pasted one to a line are one person, "Tom Ann Meg".
3. **Thousands of names stall the ending, and not just the paste.** With 2,000 companions in one stay,
   the ending took 13 seconds to appear, 28 to answer Space and 8 to quit. With 500, each took under
   half a second.
