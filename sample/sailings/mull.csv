sailing,boat,date,from,departs,to,arrives
M1,Kittiwake,2027-03-01,Oban,07:30,Craignure,08:20
M2,Puffin,2027-03-01,Craignure,07:30,Oban,08:20
M3,Puffin,2027-03-01,Oban,12:15,Craignure,13:05
M4,Kittiwake,2027-03-01,Craignure,17:00,Oban,17:50
M1,Kittiwake,2027-03-02,Oban,07:30,Craignure,08:20
M2,Puffin,2027-03-02,Craignure,07:30,Oban,08:20
M3,Puffin,2027-03-02,Oban,12:15,Craignure,13:05
M4,Kittiwake,2027-03-02,Craignure,17:00,Oban,17:50
