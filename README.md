# Thermostat Changing Hands

An HTTP service that passes a thermostat among installers, landlords and successive residents, and
divides its controls and history at each move.
