case,event,date
M-101,closed,2015-03-04
M-102,closed,2014-06-30
M-102,reopened,2023-02-01
M-102,closed,2024-05-17
M-103,closed,2012-09-12
N-201,closed,2013-11-20
C-301,closed,2016-02-29
A-401,closed,2022-10-03
C-302,closed,2018-04-09
C-303,closed,2017-01-16
C-303,no_appeal,2017-02-16
