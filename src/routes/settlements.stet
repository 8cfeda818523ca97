// Schedulers enter the pipeline's final figures for a gas day that's over.
