# Lamp Dimming Profile Rollout

An HTTP service that computes dusk-offset dimming profiles and pushes them to street-segment controllers.
