# Notes

## Rules that must always hold
1. I'm accused only when my statements and his evidence can't all be true.
2. When he accuses me, he quotes things that I really said or that he really holds, and those are
   the ones that clash.
3. If I survive, my story could have happened. He misses no clash.
4. Rowing times are whole minutes, never change, and no detour beats them.
5. He writes down only what I was shown before I pressed Enter. An answer that he objects to costs
   me nothing.
6. Every night can be survived, and every question has a safe answer.
7. Any name that he has written down, typed back whole as he shows it, is that same person, alone or
   in a list in any order.
8. An accusation or an ending stays on screen, whatever text I type, until I choose to leave it.
9. If the Inspector lets me go, my night has no hole. A hole is never grounds for arrest.
10. Whatever I've told the Inspector, he runs out of questions in the end.
11. A struck answer is never used against me.
12. I strike out one answer at most in an interview, and never his evidence, my oath or my alibi.
13. If I name the same people twice, in any order, he never arrests me over the order. The limit is a
    place after "at", which can swallow the rest of a list, as in `my man at arms and Tom`. The preview
    shows that place, and that's warning enough.
14. He objects to a length of time that he can only partly read. The limit is that he knows its pieces
    only by their numbers, their units and a few words such as "a bit", so `an hour and ages` is an hour.

All but rules 9 and 10 hold for both the officer and the Inspector.

## Other rules
- The night runs from 9pm until 5am. A stay includes its first and last minutes.
- The interview opens with one statement already sworn: that you weren't at the landing while the
  cheese came ashore. Without it, you could just tell the truth.
- His evidence is open. You know when you were seen, so a loss is never luck.
- "Until 2:00" says that you were there until then, and not that you left then.
- One name is one person, and two names are two people. Case, "the", "my", "your" and an opening "a"
  don't matter, so "your aunt" is "my aunt".
- Part of a name means the one known person that it fits. To fit, it has to keep a word from before
  any "of" (not counting the, my, your, a or an), every "his", "her" and "their", and every word that
  ends in "'s" or "s'". Otherwise it's someone new.
- Two different names in one list are two people, in either order. If both would mean one known
  person, only his whole name does, and a part of it is someone new.
- He objects to a name that he couldn't read back, such as "Tom Since Ten".
- "Sir" or "officer" is dropped from any answer if it stands alone between commas, or between a comma
  and either end. A companion who's called just "officer" is written as "the officer", so that he
  isn't dropped when you type him back in a list.
- He objects to a name that holds a digit, ends in the word "sir", or holds one of the whole words
  again, too, also, then, as, who, same, him and them. He quotes the name. "Nasir" is a name.
- Nobody is called just the, a, an, my, your, his, their or our. A pastime straight after one of those,
  or after "Tom's", is part of the name, as in "my drinking partner". He objects to one after a lone "her".
- A comma or a dash in the words that he'd cut off a name counts as an "and" if a name could begin after
  it, since rule 13 needs that. "Tom, playing cards" is Tom, but he objects to "Tom and Singing Sam".
- A place after "at" ends at a harbor or a time, so he objects to "with Tom at Culver and Ann" even where
  the preview could show "Ann" as a place.
- A made-up place, such as an inn, is somewhere in one of his six harbors, and he asks which.
- Two harbors may each have a place of the same name, so made-up places never cause a clash. The ending
  counts a name once for each harbor that has it.
- When he asks you to name everyone, your list is everyone. Names that you offer unasked needn't be.
- "Just" or "only" makes a list everyone when it's about the people, as in "with just Tom".
- A companion is with you for the whole of a stay, and has to row between harbors as you do. If one
  leaves, you have to end the stay there.
- A pasted list of thousands of names may be slow.
- A witness was in the harbor where he saw something, and is one person like any other. The preview
  says where he was as soon as you name him, even in part, as in "the baker".
- You can be alone in a harbor where someone else was seen.
- Of time at sea he records only that you were in no harbor, and no company. He objects to an answer
  that puts you in a harbor as well, such as "rowing at Culver".
- He objects to a harbor that comes straight after "to", "for", "left" or "leaving", unless the answer
  says that you were at sea, and asks where you were at that minute. "From Culver" means Culver.
- A harbor's full name means that harbor even inside a made-up one, as in "the Dunlin Arms".
- The first question needs a harbor and a witness.
- He objects to denials, hedges and vague times, such as "around 11", and doesn't guess at them.
  He knows them by lists of words, so an unusual one can get past him, and shows in the preview.
- Words such as "in the morning" or "at night" belong to the time before them, and he objects if they
  don't fit it. With capitals, as in "until 2 in the Morning Star", they're a place.
- "Midnight", "dawn" and "dusk" after "from", "until" or "till" are times too, unless a capital could
  make them part of a name, as in "from Dawn Smith".
- "Quarter till two" is 1:45am, but "ten till two" is a stretch of time. "The old quarter till two" is a
  place and its end if the preview would show the place, and otherwise he objects.
- Once you've named someone, he objects to a name straight after a start or an end, as in "with Tom until
  2 waiting for Silas".
- He objects to "I left at 12:05" where he'd take it for when you came, and to "I came at 11:05" where
  he'd take it for when you left.
- A length counts as partly read if a number that he hasn't read adjoins it, or a unit that he hasn't read
  is anywhere in the answer, as in "1.5 hours" or "1 hour 30mins". "The Happy Hour", "Min" and "Three
  Tuns" are names, with their capitals. A number straight after "for" is never a time of day.
- A length of time with an end and no start counts back from the end. Times that disagree are refused.
- "But" only follows "nobody" or "alone". "I think" is let pass, and isn't taken for a hedge.
- A yes-or-no question takes only a yes or a no. He objects to "no, I was at Dunlin".
- A clash ends the game, unless you change your story. If several entries clash with your statement,
  he quotes the first in his notebook, where his evidence comes before your answers.
- Changing your story strikes out just the quoted answer. Any other stands as it was previewed, even
  one that went back over the struck answer and has its people or its made-up place.
- If the new statement clashes with a second entry too, Ctrl-X strikes out the one answer, and he arrests
  you again over the next entry, with no offer.
- He takes your new statement as he quoted it, under the number of the question that you were caught
  at. The line about the struck answer takes the place of his usual remark, and a question that quotes
  a huge name may push it out of sight. If he has no more to ask, you go straight to the ending.
- What was said before the change stays in the conversation until it scrolls away.
- An Enter that's typed ahead counts. The preview has to fit the window, but it may be gone before
  the terminal has drawn it.
- A preview that doesn't fit is shown a page at a time. Down turns the page, Enter works only on the
  last one, and an edit that changes the preview goes back to the first.
- He takes no answer in a window that can't hold his sightings, what he has just asked and two rows
  of preview. 80 by 24 always can, though a question that quotes a huge name may lose its start.
  In a narrow window you may still answer with the chart in the question's place, but it gives way
  to whatever he says next.
- At most the last two questions stay on screen with the current one, and there's no scrolling back.
- The ending doesn't wait for a big enough window. Below 38 columns the charts are cut on the right,
  and below about 17 rows the lists of stays are hidden, until you enlarge it.
- On the chart, you stay put between two mentions of one harbor unless you said otherwise, and a
  crossing takes all the time between its two stays.
- In the list of your stays, a companion who wasn't there throughout is shown with times. They stay
  between two mentions unless that would clash with the notebook.

## Other rules, for the Inspector
The officer's rules hold for him too, unless they're changed here.

- A night has the same sightings and oath for both. The same night and answers always give the same
  interview.
- He names a hole's first and last missing minutes but neither harbor, and those minutes stay under
  his sightings until it's answered.
- For a hole, he objects as soon as an answer breaks one of his rules, and doesn't wait for the rest
  of the stay. His witnesses and your mate aren't new to him.
- He assumes neither when you came nor when you left. A bare time answers the one that he has just
  asked for. If he asked for neither, as with "Brackby at 11:30", he still asks for both, and the
  times that you then give stand. "At 11:30 until 12" and "at 11:30 for an hour" give both.
- A length of time runs from when you came, or back from when you left if that's all he has.
- His limit of 60 minutes runs from start to end, and holds for a companion's stay too. Time at sea
  isn't a stay. The limit is on each statement, so two stays in one harbor may adjoin.
- The order and the kinds of his returning questions vary between nights. He never picks a stay that
  you gave in the two questions just before, unless a changed story has left him no other.
- He asks about any hole that a struck answer leaves before he goes on, and if he had already asked his
  last question, he ends with it again. He doesn't ask again about a sighting whose answer was struck.
- If your new statement is so long at sea that he could be left with a hole that no stay can fill, he
  doesn't offer Ctrl-X, and says why. It takes at least 20 minutes at sea, both ends counted.
- If a late change opens a hole after he has been over every old stay, he goes back over the new stays,
  oldest first, without waiting until they've scrolled away.
- He doesn't go back over an answer to a returning question, even one that changed your story.
- He asks when you were with someone only if the notebook has you together in just the stay that he's
  going back over. Otherwise an answer about another stay would do.
- The title line always names him, and drops the game's name and then the night to make room.
- His ending joins stays in one harbor as the officer's does. Each shows there by its companions and
  their times, or by its made-up place.
