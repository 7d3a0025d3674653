# Notes

## Rules that must always hold
1. I'm accused only when my statements and his evidence can't all be true.
2. When he accuses me, he quotes things that I really said or that he really holds, and those are
   the ones that clash.
3. If I survive, my story could have happened. He misses no clash.
4. Rowing times are whole minutes, never change, and no detour beats them.
5. He writes down only what I was shown before I pressed Enter. An answer that he objects to costs
   me nothing.
6. Every night can be survived, and every question has a safe answer.
7. Any name that he has written down, typed back whole as he shows it, is that same person, alone or
   in a list in any order.
8. An accusation or an ending stays on screen, whatever text I type, until I choose to leave it.
9. If the Inspector lets me go, my night has no hole. A hole is never grounds for arrest.
10. Whatever I've told the Inspector, he runs out of questions in the end.
11. A struck answer is never used against me.
12. I strike out one answer at most in an interview, and never his evidence, my oath or my alibi.
13. If I name the same people twice, in any order, he never arrests me over the order. The limit is a
    place after "at", which can swallow the rest of a list, as in `my man at arms and Tom`. The preview
    shows that place, and that's warning enough.
14. He objects to a length of time that he can only partly read. The limit is that he knows its pieces
    only by their numbers, their units and a few words such as "a bit", so `an hour and ages` is an hour.

All but rules 9 and 10 hold for both the officer and the Inspector.

## Other rules
These are the rules that neither SPEC.md nor README.md gives. They hold for the Inspector too, unless
the last section changes them.

### The story
- A stay includes its first and last minutes. "Until 2:00" says that you were there until then, and not
  that you left then.
- The first question needs a harbor and a witness.
- A companion is with you for the whole of a stay, and has to row between harbors as you do. You can be
  alone in a harbor where someone else was seen.
- Your list of companions is everyone if he asked you to name everyone, or if it has a "just" or an
  "only" that's about the people, as in "with just Tom". Otherwise it needn't be.
- A witness is one person like any other. The preview says where he was as soon as you name him, even
  in part, as in "the baker".
- The same night and answers always give the same interview, and a night has the same sightings and
  oath for both opponents.

### Names
- Case, "the", "my", "your" and an opening "a" don't matter in a name, so "your aunt" is "my aunt".
- Part of a name means the one known person that it fits. To fit, it has to keep a word from before
  any "of" (not counting the, my, your, a or an), every "his", "her" and "their", and every word that
  ends in "'s" or "s'". Otherwise it's someone new. If two names in one list would mean the same
  person, only his whole name does, and a part of it is someone new.
- He drops "sir" or "officer" only if it stands alone between commas, or between a comma and either
  end. So a companion who's called just "officer" is written as "the officer".
- He quotes a name that he objects to for its digit or its remark. Only whole words count, so "Nasir" is
  a name. He also objects to one that he couldn't read back, such as "Tom Since Ten".
- A pastime straight after the, a, an, my, your, his, their, our or "Tom's" is part of the name, as in
  "my drinking partner". He objects to one after a lone "her".
- In the words that he'd cut off a name, a comma or a dash counts as an "and" if a name could begin after
  it, and a place after "at" ends at a harbor or a time. So "Tom, playing cards" is Tom, but he objects
  to "Tom and Singing Sam" and to "with Tom at Culver and Ann".
- Once you've named someone, he objects to a name straight after a start or an end, as in "with Tom until
  2 waiting for Silas".

### Places
- A made-up place is somewhere in one of the six harbors, and he asks which. Two harbors may each have a
  place of the same name, so those never cause a clash, and the ending counts the name once for each.
- A harbor's full name means that harbor, even in "from Culver" or inside a made-up place, as in "the
  Dunlin Arms". If he objects to one that you were bound for or had left, he asks where you were at that
  minute.
- Of time at sea he records only that you were in no harbor, and no company. He objects to an answer
  that puts you in a harbor as well, such as "rowing at Culver".

### Times
- Words such as "in the morning" or "at night" belong to the time before them, and he objects if they
  don't fit it. "Midnight", "dawn" and "dusk" are times after "from", "until" or "till". Capitals can
  make any of these a name, as in "until 2 in the Morning Star" or "from Dawn Smith".
- "Quarter till two" is 1:45am, but "ten till two" is a stretch of time. "The old quarter till two" is a
  place and its end if the preview would show the place, and otherwise he objects.
- He objects to "I left at 12:05" where he'd take it for when you came, and to "I came at 11:05" where
  he'd take it for when you left.
- A length counts as partly read if a number that he hasn't read adjoins it, or a unit that he hasn't read
  is anywhere in the answer, as in "1.5 hours" or "1 hour 30mins". "The Happy Hour", "Min" and "Three
  Tuns" are names, with their capitals. A number straight after "for" is never a time of day.
- A length runs from the start, or back from an end that comes with no start. Times that disagree are
  refused.

### Hedges
- He objects to denials, hedges and vague times, such as "around 11", and doesn't guess at them. "But"
  only follows "nobody" or "alone". "I think" isn't taken for a hedge.
- A yes-or-no question takes only a yes or a no. He objects to "no, I was at Dunlin".

### Changing your story
- He takes your new statement as he quoted it, under the number of the question that you were caught
  at. If he has no more to ask, you go straight to the ending.
- The line about the struck answer takes the place of his usual remark, and a question that quotes a
  huge name may push it out of sight. What was said before stays in the conversation until it scrolls away.

### The screen
- At most the last two questions stay on screen with the current one, and there's no scrolling back.
- An Enter that's typed ahead counts. An edit that changes a long preview takes it back to its first page.
- He takes no answer in a window that can't hold his sightings, what he has just asked and two rows
  of preview. 80 by 24 always can, though a question that quotes a huge name may lose its start.
  In a narrow window you may still answer with the chart in the question's place, but it gives way
  to whatever he says next.
- The ending doesn't wait for a big enough window. Below 38 columns the charts are cut on the right,
  and below about 17 rows the lists of stays are hidden, until you enlarge it.
- In the ending, you stay put between two mentions of one harbor unless you said otherwise, and a
  crossing takes all the time between its two stays. Stays that are joined show by their made-up places
  and their companions. One who wasn't there throughout is shown with times, and stays between two
  mentions unless that would clash with the notebook.

### The Inspector
- The title line always names him, and drops the game's name and then the night to make room. He names
  neither harbor of a hole, and its minutes stay under his sightings until it's answered.
- For a hole, he objects as soon as an answer breaks one of his rules, and doesn't wait for the rest
  of the stay. His witnesses and your mate aren't new to him.
- In a hole, he assumes neither when you came nor when you left. A bare time answers the one that he has
  just asked for. If he asked for neither, as with "Brackby at 11:30", he still asks for both, and the
  times that you then give stand. "At 11:30 until 12" and "at 11:30 for an hour" give both, and so does
  a length once he has either.
- His limit of 60 minutes runs from start to end, and holds for a companion's stay too. Time at sea
  isn't a stay. The limit is on each statement, so two stays in one harbor may adjoin.
- The order and the kinds of his returning questions vary between nights. He never picks a stay that
  you gave in the two questions just before, unless a changed story has left him no other, and then he
  takes the oldest. He doesn't go back over an answer to a returning question, even one that changed
  your story.
- He asks when you were with someone only if the notebook has you together in just the stay that he's
  going back over. Otherwise an answer about another stay would do.
- After a change of story, any new hole comes first, and if he had already asked his last question, he
  ends with it again. He doesn't ask again about a sighting whose answer was struck.
- When he won't trade a stay for time at sea, he says why. It takes at least 20 minutes at sea, both
  ends counted.
