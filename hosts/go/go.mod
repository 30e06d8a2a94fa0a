module waveplan

go 1.25
