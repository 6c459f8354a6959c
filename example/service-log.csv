date,event,by
2026-01-12,lamp replaced,Priya
2026-03-02,note: out of immersion oil,Tom
2026-03-09,lamp replaced,Priya
