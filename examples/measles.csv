year,bulletin,district,week,cases,published
2026,1,Ashford,1,4,
2026,1,Brook End,1,2,
2026,1,Carrow,1,0,
2026,2,Ashford,2,7,
2026,2,Carrow,2,0,
2026,3,Ashford,3,12,
2026,3,Ashford,2,3,
2026,3,Brook End,3,6,
2026,3,Brook End,2,5,
2026,4,Ashford,4,9,2026-02-03
2026,4,Ashford,1,-1,
2026,4,Ashford,3,4,
2026,4,Brook End,4,3,
2026,4,Brook End,,-2,
2026,4,Carrow,4,1,
