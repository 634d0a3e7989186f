Item code	Shelf	Counted
BLT-0830	A-01	400
BLT-0840	A-01	350
BLT-1050S	A-02	160
BLT-1050Z	A-03	380
NUT-M10	A-04	12
WSH-M10	A-05	1940
ANC-12	A-06	75
RIV-48	A-07	900
DSC-125	A-07	5
PIN-R4	A-08	160
BRG-6203	B-01	40
BRG-6205	B-02	12
BRG-6205	B-03	24
SEAL-25	B-03	30
VB-A45	B-04	20
VB-A54	B-05	12
0R-1O5	B-06	150
CPL-L90	B-07	9
PMP-SK2	B-08	5
FUSE-10A-BX	C-01	9
FUSE-10A	C-02	44
CON-D18	C-03	11
PRX-12N	C-04	11
PRX-12P	C-05	14
RLY-24	C-06	27
TIE-200	C-07	1500
VFD-075	C-08	3
GLV-M	D-01	45
GLV-L	D-02	63
GOG-CL	D-03	29
FLT-H20	D-03	4
MSK-P2	D-04	160
EAR-FM	D-05	400
TAPE-DUCT	D-06	8
HAT-WH	D-07	12
BAT-AA	D-08	3
FLT-H20	E-01	12
FLT-H20	E-02	6
GRS-EP2	E-02	48
OIL-46	E-03	10
VLV-B25	E-04	15
LUB-400	E-06	36
DSC-125	E-07	96
LOC-243	E-08	10
