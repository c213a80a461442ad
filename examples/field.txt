# Run this with --vocabulary columella.words, or "dimidium" is an unknown word.
title: A round field, after Columella, On Agriculture 5.2
note: Lengths are in feet. A circle is taken as 11/14 of the square on its diameter.

iugerum = CCXL * CXX
area = LXX * LXX * XI / XIV
author: III milia DCCCL

note: Half a scripulum has no name in the usual vocabulary, and columella.words gives it one.
area / iugerum
author: sescuncia scripula II dimidium
