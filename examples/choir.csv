name,section,lowest,highest,available
Ann,Soprano,C4,B5,yes
Bea,Soprano,C4,G5,yes
Cat,Soprano,B3,F5,yes
Dee,Soprano,D4,C6,no
Eve,Soprano,A3,F#5,yes
Fay,Alto,F3,D5,yes
Gia,Alto,G3,C5,yes
Hal,Tenor,C3,A4,yes
Ian,Tenor,Bb2,F4,yes
Jon,Bass,E2,C4,yes
Kit,Bass,G2,E4,yes
Lev,Bass,C2,A3,yes
