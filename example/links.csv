case,link,other
C-301,appealed_in,A-401
C-302,appealed_in,A-402
C-303,relies_on,M-103
A-402,relies_on,M-101
