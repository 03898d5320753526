# A Valley for Your Tune

Draws, for a pen plotter, the valley whose late echoes would harmonize best with an alphorn tune.
