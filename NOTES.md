# Notes

## Open questions
- **What stops the player from telling the truth?** The spec lets the officer accuse only over a
  clash, and the truth never clashes with his evidence. So the interview opens with one statement
  already sworn: that you weren't at the landing while the cheese came ashore.
- **Can a place be made up?** He only knows rowing times between his six harbors. So an invented
  place, such as an inn, is somewhere in a harbor, and he asks which.
- **Is his evidence a secret?** Here it isn't. You know when you were seen, so a loss is never luck.

## Rules that must always hold
1. I'm accused only when my statements and his evidence can't all be true.
2. When he accuses me, he quotes things that I really said or that he really holds, and those are
   the ones that clash.
3. If I survive, my story could have happened. He misses no clash.
4. Rowing times are whole minutes, never change, and no detour beats them.
5. He writes down only what I was shown before I pressed Enter. An answer that he can't follow
   costs me nothing.
6. Every night can be survived, and every question has a safe answer.
