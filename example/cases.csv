case,series,title
M-101,moves,Move to Harbour Street
M-102,moves,Move abroad
M-103,moves,Move of a household
N-201,names;moves,Change of name and address
C-301,corrections,Correction of a birth date
C-302,corrections,Correction of parentage
C-303,corrections,Correction of a residence
A-401,appeals,Appeal about a birth date
A-402,appeals,Appeal about parentage
