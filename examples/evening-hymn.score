title Evening Hymn

part S: Soprano, treble
part A: Alto, treble
part T: Tenor, treble8vb  // sounds an octave below where it's written
part B: Bass, bass

measure 1
S: C5 D5 E5:1.5 F5:1/2
A: G4:2 G4 A4
T: E5 B4 C5:2
B: C3 G2 C3 F3

measure 2
S: [G5 D5]:2 [A5 F5]:2
A: B4:2 C5:2~
T: G5:2 F5:2
B: G3:2 F3:2

measure 3
S: [G5 E5]:4
A: C5:4
T: G4:4
B: [C3 C2?]:4
