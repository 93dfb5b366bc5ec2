boat,starts_at
Kittiwake,Oban
Puffin,Craignure
Storm Petrel,Oban
