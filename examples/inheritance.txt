title: Two inheritances

note: After Cicero, For Caecina 17. Do the three shares make up the whole estate?
caecina = deunce semuncia
fulcinius = II sextulis
aebutius = sextulam
caecina + fulcinius + aebutius
author: I

note: An invented case: seven heirs share three quarters of an estate of 28,800 sesterces.
share = dodrans / VII
share * XXVIII milia DCCC
author: III milia

note: A copyist's figure for the same sum.
author: III milia CC
