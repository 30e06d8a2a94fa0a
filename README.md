# waveplan

Plans a software rollout across a fleet of cars, in waves, for each hardware variant by itself.
