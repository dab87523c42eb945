expect describe([:coffee]) == "one coffee"
expect describe([:coffee, :coffee]) == "two coffees"
expect describe([:coffee, :coffee, :small_pancake]) == "two coffees and a very small pancake"
expect describe([:toast]) == "toast"
expect describe([:tea, :juice, :toast, :toast]) == "a tea, an orange juice and two rounds of toast"
expect listed([]) == ""
