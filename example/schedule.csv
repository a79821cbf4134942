rule,series,starts,period,action
MOVE-1,moves,year_end,5 years,destroy
NAME-1,names,closure,10 years,transfer
CORR-1,corrections,closure,6 years,destroy
CORR-2,corrections,appeal_end,3 years,destroy
APP-1,appeals,closure,5 years,destroy
