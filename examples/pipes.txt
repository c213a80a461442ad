# The figures were not collated with an edition, so check them against yours.
title: Two pipes, after Frontinus, On Aqueducts 39 and following
note: Lengths are in digits. A perimeter is taken as 22/7 of the diameter.

note: The quinaria is five quarters of a digit across.
quinaria = I quadrans
perimeter = quinaria * XXII / VII
author: III deunx scripula III

note: The senaria is six quarters across. Its capacity is counted in quinariae.
senaria = I semis
senaria * XXII / VII
author: IIII bes semuncia scripula II
(senaria * senaria) / (quinaria * quinaria)
author: I quincunx scripula VII
