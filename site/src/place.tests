expect Place.given(:ring).next() == Place.yours and Place.yours.next() is none

// The saved choice of tab and the saved bests rely on these staying as they are.
expect places.map(it => it.key()).join(" ") == "oak gap drought showers ring yours theirs"
