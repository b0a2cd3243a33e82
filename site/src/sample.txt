# A day on a made-up network. Five parcels never arrived.
2027-01-08

# The morning sort at Leeds
06:05 pack P-101 into BAG-11 at Leeds hub
06:05 pack P-102 into BAG-11 at Leeds hub
06:08 pack P-111 into BAG-14 at Leeds hub
06:08 pack P-112 into BAG-14 at Leeds hub
06:08 pack P-113 into BAG-14 at Leeds hub
06:10 pack P-108 into BAG-13 at Leeds hub
06:10 pack P-109 into BAG-13 at Leeds hub
06:12 pack P-103 into BAG-11 at Leeds hub
06:12 pack P-104 into BAG-11 at Leeds hub
06:20 pack P-105 into BAG-12 at Leeds hub
06:20 pack P-106 into BAG-12 at Leeds hub
06:20 pack P-107 into BAG-12 at Leeds hub
06:24 pack P-114 into BAG-15 at Leeds hub
06:24 pack P-115 into BAG-15 at Leeds hub
06:40 pack BAG-11 into CAGE-1 at Leeds hub
06:40 pack BAG-12 into CAGE-1 at Leeds hub
06:40 pack BAG-13 into CAGE-1 at Leeds hub
06:45 pack BAG-14 into CAGE-2 at Leeds hub
06:45 pack BAG-15 into CAGE-2 at Leeds hub
07:00 load CAGE-1 onto TRUCK-7 at Leeds hub
07:05 load P-120 onto TRUCK-7 at Leeds hub
07:10 load CAGE-2 onto TRUCK-9 at Leeds hub

# TRUCK-7 goes south
08:20 seen TRUCK-7 at Sheffield gate
09:30 seen TRUCK-7 at Derby cross-dock
09:40 unload CAGE-1 from TRUCK-7 at Derby cross-dock
09:46 unpack BAG-12 from CAGE-1 at Derby cross-dock
09:46 unpack BAG-13 from CAGE-1 at Derby cross-dock
09:52 pack P-130 into BAG-21 at Derby cross-dock
09:52 pack P-131 into BAG-21 at Derby cross-dock
09:58 pack BAG-12 into CAGE-3 at Derby cross-dock
09:58 pack BAG-21 into CAGE-3 at Derby cross-dock
10:04 pack BAG-13 into CAGE-1 at Derby cross-dock
10:15 load CAGE-1 onto TRUCK-7 at Derby cross-dock
10:15 load CAGE-3 onto TRUCK-7 at Derby cross-dock
11:40 seen TRUCK-7 at Worcester yard
13:05 seen TRUCK-7 at Bristol depot
13:20 unload CAGE-1 from TRUCK-7 at Bristol depot
13:20 unload CAGE-3 from TRUCK-7 at Bristol depot
13:32 unpack BAG-11 from CAGE-1 at Bristol depot
13:32 unpack BAG-13 from CAGE-1 at Bristol depot
13:36 unpack BAG-21 from CAGE-3 at Bristol depot
13:38 empty CAGE-3 at Bristol depot
13:50 count BAG-11 3 at Bristol depot
13:52 unpack P-101 from BAG-11 at Bristol depot
13:52 unpack P-102 from BAG-11 at Bristol depot
13:52 unpack P-104 from BAG-11 at Bristol depot
13:58 count BAG-13 2 at Bristol depot
14:00 unpack P-108 from BAG-13 at Bristol depot
14:00 unpack P-109 from BAG-13 at Bristol depot
16:10 seen TRUCK-7 at Exeter garage

# TRUCK-9 goes north
08:05 seen TRUCK-9 at York gate
10:30 seen TRUCK-9 at Newcastle depot
10:45 unload CAGE-2 from TRUCK-9 at Newcastle depot
11:00 unpack BAG-14 from CAGE-2 at Newcastle depot
11:00 unpack BAG-15 from CAGE-2 at Newcastle depot
14:20 count BAG-14 4 at Newcastle depot
14:25 count BAG-15 2 at Newcastle depot
