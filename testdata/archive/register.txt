# A small register for the tests.
COLLECTION MS-12 Papers of Mayor Ada Brandt
ISSUED MS-12 1-40 1998-03-02 first deposit
WITHDRAWN MS-12 39-40 2004-11-30 returned to the family

COLLECTION SOC-3 Records of the Harbour Rowing Society
ISSUED SOC-3 1-4 1987-06-15
WITHDRAWN SOC-3 7 1990-01-22 mould; its issue was never written down

COLLECTION NEW-1 Parish Magazines
