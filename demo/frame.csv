region,village
Coast,C01
Coast,C02
Coast,C03
Coast,C04
Coast,C05
Coast,C06
Coast,C07
Coast,C08
Coast,C09
Coast,C10
Coast,C11
Coast,C12
Coast,C13
Coast,C14
Coast,C15
Coast,C16
Coast,C17
Coast,C18
Coast,C19
Coast,C20
Highlands,H01
Highlands,H02
Highlands,H03
Highlands,H04
Highlands,H05
Highlands,H06
Highlands,H07
Highlands,H08
Highlands,H09
Highlands,H10
Highlands,H11
Highlands,H12
Highlands,H13
Highlands,H14
Highlands,H15
Plains,P01
Plains,P02
Plains,P03
Plains,P04
Plains,P05
Plains,P06
Plains,P07
Plains,P08
Plains,P09
Plains,P10
Plains,P11
Plains,P12
Plains,P13
Plains,P14
Plains,P15
Plains,P16
Plains,P17
Plains,P18
Plains,P19
Plains,P20
Plains,P21
Plains,P22
Plains,P23
Plains,P24
Plains,P25
