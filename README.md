# An Alibi in the Fog

This is a storytelling game for the terminal. You spent a foggy night landing untaxed cheese, and
you've sworn that you weren't at the landing while it came ashore. Now a customs officer wants to hear
about your night, from 9pm until 5am, and you have to invent it one answer at a time.

He checks your story against his sightings and the rowing times between six harbors, which you can see
on the screen. He also comes back to answers that have scrolled away. He arrests you only if what you've
said can't all be true. If you survive his 14 questions, your night is drawn on the chart beside the
real one.

## Playing
Build the game, and then start it in one of these ways:

    stet build -o tmp/alibi
    tmp/alibi                # a new night
    tmp/alibi 7              # night 7 again
    tmp/alibi --inspector 7  # the same night, against a harder opponent

It looks best in a window of at least 80 by 24. In a narrow one, Tab shows the chart, and in one
that's too small for his question, he waits for you to enlarge it.

### A short interview
Start night 7, press Enter to leave the briefing, and type the lines that are marked with ›.

    Forty wheels of Camembert came ashore at Eelmouth, and you swear you weren't there.
    So where were you at 1:45am?
    › the Drowned Rat
    “The Drowned Rat.” In which harbor?
    › Culver
    Until when did you stay?
    › 2:30
    Who can swear to it? Name everyone who was with you all that while.
    › Old Tom
    “Old Tom. I'll remember that.”
    The ferryman saw you at Brackby at 10:45pm, with Silas. What place keeps such hours?
    › the chapel until 1:30 with my aunt
    He puts down his pen.
    At question 1 you told me:
    “I was at Culver (the Drowned Rat) from 1:45am until 2:30am, with Old Tom and nobody else.”
    And now you tell me:
    “I was at Brackby (the chapel) from 10:45pm until 1:30am, with my aunt.”
    It's 25 minutes' row between Culver and Brackby, and you had 15 minutes.
    You're under arrest. So is the cheese.

You would have got past that question if you had left the chapel by 1:20.

### Answering
Say as much or as little as you like. He asks for what's missing.

| To give | Type something like |
|-|-|
| a place | `Culver`, `cul`, `playing cards at the Drowned Rat`, `at sea` |
| a time | `11:30`, `half past one`, `from 10 to midnight`, `for half an hour` |
| company | `with Old Tom and my aunt`, `nobody but Tom`, `alone` |
| all of it | `the Drowned Rat in Culver until 2:30 with Old Tom` |

The line under your answer is a preview of what he'll write if you press Enter. Read it first, since
he can misread you, as [Limits](#limits) explains. If it's too long to fit, Down turns its pages, and
Enter waits for the last. If he objects to an answer, that costs you nothing, and you can correct it.
Escape takes back an answer that he hasn't written down yet, and Ctrl-Q quits.

An accusation or an ending stays until you press Ctrl-N for a new night, Ctrl-R to retry this one,
Ctrl-Q to quit, or Ctrl-X where it's offered. On the ending, the arrows scroll your story, and Space
skips or repeats the replay.

### Changing your story
Once in an interview, you can say that you misremembered. If he arrests you over one of your earlier
answers, the accusation offers Ctrl-X. He strikes out that answer, takes your new statement instead,
and goes on to the next question:

    He strikes out your answer to question 2.

It's as if you had never given it. He doesn't quote it or go back over it, it isn't on your chart, and
a name that was only there is new to him again. If you survive, the ending says that you changed your
story. Ctrl-R and Ctrl-N give you the chance back.

- You can't strike out his sightings, his witnesses, your oath, or your alibi, which is your answer to
  question 1.
- Only the quoted answer goes. If your new statement clashes with another as well, such as one in which
  you repeated it, he arrests you again.
- The Inspector asks about any hole that the struck answer leaves. He won't trade a stay for so long at
  sea that you could be left with a hole that no stay can fill.

### The Inspector
He wants the whole night. Start with `--inspector`, or press i on the briefing, which changes between
him and the officer. Ctrl-R and Ctrl-N keep your choice.

Count the minutes from your last one ashore to your next, less the row between those harbors. More
than 20 of these spare minutes are a hole, and the title line says how many holes are left. His
sightings of you count as well as your answers. After your alibi and the two sightings, he asks about
the hole with most spare minutes, until there's none:

    I have nothing for you from 11:01pm until 1:44am. Where did you put in?
    › Brackby from 11:05 until 12:05 with Ann

Give a harbor, when you came, when you left and who was with you, all at once or as he asks. The stay
has to be within the minutes that he named, and with someone who's new to him. At any question, he
objects to a stay of more than 60 minutes. He won't warn you if you've left too little time to row:
that's a clash, and he arrests you.

Then he goes back once over every stay, and ends with the officer's last question. Short stays mean
more questions, and more names to keep straight. The ending says how many it took, so try for fewer.

## What's proved
His notebook has an entry for each piece of his evidence, for your oath, and for each statement that
he has written down. Entries "could be true" if some night fits them all in which nobody beats the
rowing times. src/nights.stet defines that, apart from his own reasoning.

The proofs are about your statements as he has read them. They don't cover reading your words or
drawing the screen, and they don't rule out a crash.

These are proved of accusations, by either opponent:
- He accuses you exactly when your new statement and his notebook can't all be true. So if you survive,
  your story could have happened, and a hole never gets you arrested.
- He quotes your new statement, and the first entry in his notebook that clashes with it. Either could
  be true alone, but not both.
- The person, the harbors and the minutes in his explanation are what those two and the rowing times
  say.
- The notebook opens with his evidence and your oath, and has each witness in the harbor where he saw
  something.
- Rowing times are a fixed table of whole minutes. They're the same both ways, and no detour is quicker.

These are proved of changing your story:
- A struck answer is out of his notebook for good, and no accusation quotes it. A later answer that
  repeated part of it does stay, and he can quote that.
- The notebook loses one answer at most in an interview, and never his evidence, your oath or your alibi.
- You may change your story once, when he quotes any answer but your alibi. Only the Inspector may
  refuse, and only if your new statement has you at sea.
- A change strikes out just the quoted answer, and he judges your new statement against all the rest.
  Trying one that isn't allowed does nothing.

These are proved of the Inspector:
- If he lets you go, your night has no hole.
- His search finds every hole and nothing else, and picks the one with most spare minutes, or the
  earliest of equals.
- At every question, he objects to a stay of more than 60 minutes.
- When he asks about a hole, he objects to times outside it, and to a list of names with nobody new.

These are proved of your answers:
- On Enter, he judges the statement that was worked out for the preview, and only if it's finished and
  the preview is on its last page.
- An answer that he objects to changes nothing in the interview, and taking one back changes nothing in
  the notebook.
- Turning the pages of a long preview skips no row, and each page fits the room that it's given.
- A name that's spelled just as one that he knows is that person, and two different names in one list
  are two people.
- Once he has recognized a start, an end, a length or a minute in an answer, he keeps it or objects.

## What's checked as you play
- Each name in an answer is read again by itself, and he objects unless it comes out the same.
- His evidence is checked against itself and your oath as each night begins.

## What's only tested
Tests try everything below on many inputs, but nothing proves it.

All the reading of your words is only tested, including these rules:
- He knows the names that are in his notebook, and tells which spellings are one name and whom part of
  a name means.
- A name means the same person when it's typed back in any form that he shows, alone or in a list in
  any order.
- He takes a list of names whole or objects, and its order doesn't change who is in it, apart from the
  cases under [Limits](#limits).
- He recognizes the times in an answer, and accepts the ones that fit. A number after "from", "until"
  or "till" is read as that time or refused, and "I left at" isn't taken for when you came.
- He takes all of a length of time or none of it, apart from the case under [Limits](#limits).

So is all that's on the screen:
- The screen shows his questions, your statements, the clashes, his sightings and the rowing times.
- The preview gets the room that's left for it, and all of a statement was on screen before he acted on
  it. The tests use windows of many sizes, long answers and resizing. They look at what the program
  draws, and can't tell whether your terminal had shown it before an Enter that you typed ahead.
- No text that you type or paste leaves an accusation or an ending.
- Ctrl-X is offered and works, and his later questions, your chart and the ending leave out a struck
  answer. Its people and its made-up place stay if a later answer has them.
- The drawn night could have happened, and agrees with where you said you were and with whom.

And so is the course of an interview:
- The officer asks all 14 questions before he lets you go.
- The Inspector asks his questions in order, asks about the hole that his search picked, and goes back
  once over each stay. He runs out of questions in the end, even after hundreds of stays that take no
  time, and the ending scrolls to each.
- For a hole, he takes a good stay, asks for both its ends, and refuses the sea or no company.
- He refuses a change of story only over time at sea that could leave a hole with no safe answer.
- Every night can be survived, and every question has a safe answer, with room to give it at 80 by 24,
  against either of them. The safe answers are tested after a change of story too.

## Limits
He can't tell every name from every remark, or every place that you were from one that you mention,
so he goes by these lists:

- He drops "sir" or "officer" when commas set it off, as in `Tom, sir`.
- He objects to a name that holds a digit, ends in the word "sir", or holds one of the words again,
  too, also, then, as, who, same, him and them. Nobody is called just the, a, an, my, your, his, their
  or our.
- He ends a name where a place or a pastime could begin, as in `Tom at the inn` or `Tom playing cards`,
  though `the dancing master` is a name. If the list could go on in the words that he'd cut off, as in
  `my brother in law and Tom`, he objects and quotes them. He lets a place after "at" pass if the preview
  shows it, as in `Culver with Tom at the Fox and Hounds`. Any other words make a name.
- A number straight after "from", "until" or "till" is a time, which he reads or objects to.
- He objects to a harbor straight after "to", "for", "left" or "leaving", unless you were at sea.

Other wording can be misread. The preview shows it, so read that before you press Enter.

- `Tom obviously` is someone called Tom Obviously, and `I had quit Culver` puts you at Culver.
- The last name in a list can be cut short. `my brother in law` is your brother, `the old dancing master`
  is "the old", and `Tom, Singing Sam` is just Tom.
- A place after "at" can swallow the rest of a list. `Culver with my man at arms and Tom` names only your
  man, at a place called "arms and Tom". If that list was everyone, naming Tom later gets you arrested.
- One name is one person, so `Tom and his wife` and `Dick and his wife` have the same wife. Say `Tom's wife`.
- After any other word, a lone number can become part of a place, as in `since 11 by myself` or
  `from 11 to 12 by myself`. Write `11:00` or `11pm` to be sure. `10 to 2` is from 10:00pm until 2:00am.
- He knows the pieces of a length of time by their numbers, their units and a few words such as "a bit".
  Any other piece gets past him, so `for an hour and ages` is an hour.
- He knows denials, hedges and vague times by lists of words, so an unusual one can get past him.
- He knows only the usual words for coming and leaving, so if he asks when you came, `I fled at 12:05`
  is when you came.

A pasted list of thousands of names may be slow.
