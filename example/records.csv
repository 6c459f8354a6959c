image,channel,time,objective,exposure_ms,gain,lamp_hours
c1,DAPI,2026-03-02 09:10,40x,50,1,181.2
c1,GFP,2026-03-02 09:10,40x,200,1,181.2
c2,DAPI,2026-03-02 09:25,40x,50,1,181.4
c2,GFP,2026-03-02 09:25,40x,200,1,181.4
l1,DAPI,2026-03-02 09:40,40x,50,1,181.7
l1,GFP,2026-03-02 09:40,40x,200,1,181.7
l2,DAPI,2026-03-02 09:55,40x,50,1,181.9
l2,GFP,2026-03-02 09:55,40x,200,1,181.9
l3,DAPI,2026-03-02 10:10,40x,50,1,182.2
l3,GFP,2026-03-02 10:10,40x,250,1,182.2
h1,DAPI,2026-03-11 14:00,40x,50,1,6.0
h1,GFP,2026-03-11 14:00,40x,200,2,6.0
h2,DAPI,2026-03-11 14:15,40x,50,1,6.3
h2,GFP,2026-03-11 14:15,40x,200,2,6.3
h3,DAPI,2026-03-11 14:30,40x,50,1,6.5
h3,GFP,2026-03-11 14:30,40x,,2,6.5
