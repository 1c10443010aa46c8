# Telemetry Field Scale Fitter

An HTTP service that finds the scale and offset with which a telemetry field's samples best fit a bit width. SPEC.md describes it.
