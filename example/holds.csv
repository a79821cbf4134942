hold,case,placed,released,reason
H-1,N-201,2019-05-02,2021-08-31,Audit
H-2,C-303,2022-11-14,,Ombudsman's inquiry
