Item code	Shelf	On hand	Unit cost	Pack size	Description
BLT-0830	A-01	400	0.18		Hex bolt M8 × 30 zinc
BLT-0840	A-01	350	0.21		Hex bolt M8 × 40 zinc
BLT-1050S	A-02	240	1.45		Hex bolt M10 stainless
BLT-1050Z	A-03	300	0.40		Hex bolt M10 zinc
NUT-M10	A-04	1200	0.12	100	Lock nut M10
WSH-M10	A-05	2000	0.035		Flat washer M10
ANC-12	A-06	75	1.90		Wedge anchor 12 mm
RIV-48	A-07	900	0.06		Blind rivet 4.8 mm
PIN-R4	A-08	160	0.30		R-clip 4 mm
BRG-6203	B-01	40	6.80		Ball bearing 17 mm
BRG-6205	B-02	36	11.50		Ball bearing 25 mm
SEAL-25	B-03	30	3.20		Shaft seal 25 mm
VB-A45	B-04	14	9.25		V-belt A45
VB-A54	B-05	18	12.75		V-belt A54
OR-105	B-06	150	0.22		O-ring 10 × 1.5
CPL-L90	B-07	9	27.00		Jaw coupling
PMP-SK2	B-08	7	86.00		Pump seal kit
FUSE-10A-BX	C-01	12	16.00		Fuse 10 A, box of ten
FUSE-10A	C-02	14	1.85	10	Fuse 10 A
CON-D18	C-03	11	42.00		Contactor 18 A
PRX-12N	C-04	16	31.00		Proximity sensor M12 NPN
PRX-12P	C-05	10	38.50		Proximity sensor M12 PNP
RLY-24	C-06	25	8.40		Plug-in relay 24 V
TIE-200	C-07	1500	0.03	100	Cable tie 200 mm
VFD-075	C-08	4	310.00		Motor drive 0.75 kW
GLV-M	D-01	60	4.60		Cut-proof gloves M
GLV-L	D-02	48	4.60		Cut-proof gloves L
GOG-CL	D-03	32	5.10		Safety goggles
MSK-P2	D-04	8	1.30	20	Dust mask FFP2
EAR-FM	D-05	400	0.15	200	Foam ear plugs
TAPE-DUCT	D-06	77	5.40	24	Duct tape 50 m
HAT-WH	D-07	12	13.00		Hard hat
BAT-AA	D-08	144	0.55		Battery AA
FLT-H20	E-01	22	24.00		Hydraulic filter
GRS-EP2	E-02	48	4.20	12	Grease cartridge
OIL-46	E-03	9	68.00		Hydraulic oil 20 L
VLV-B25	E-04	15	19.50		Ball valve 25 mm
HSE-10	E-05	6	22.00		Air hose 10 m
LUB-400	E-06	36	6.25	12	Penetrating spray
DSC-125	E-07	110	1.60		Cutting disc 125 mm
LOC-243	E-08	10	21.00		Threadlocker 50 ml
