sailing,boat,date,from,departs,to,arrives
B1,Storm Petrel,2027-03-01,Oban,21:30,Castlebay,02:15+1
B2,Storm Petrel,2027-03-02,Castlebay,06:55,Oban,11:40
