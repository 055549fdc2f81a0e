id,name,from,to,one_way,shape
1,Station Road,station,market,false,"LINESTRING (7.0000 45.0000, 7.0060 45.0000)"
2,High Street,market,church,true,"LINESTRING (7.0060 45.0000, 7.0140 45.0000)"
3,Back Lane,church,market,true,"LINESTRING (7.0140 45.0000, 7.0135 45.0003, 7.0065 45.0003, 7.0060 45.0000)"
4,School Hill,church,school,false,"LINESTRING (7.0140 45.0000, 7.0140 45.0050)"
5,Mill Road,school,mill,false,"LINESTRING (7.0140 45.0050, 7.0200 45.0050)"
