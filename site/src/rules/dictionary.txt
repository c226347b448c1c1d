acorn alder almond amber anchor ant apple apricot arrow aspen badger bagel bamboo banjo barley
basil bat beach bean bear beaver bee beet bell berry birch bison boat bread brick bridge brook
butter cabin cactus camel candle canoe canyon carrot castle cat cave cedar cello chalk cherry
cider clam cliff cloud clover cobra cocoa cod comet copper coral corn cotton cow crab crane
creek crow daisy date deer delta dingo dog dolphin donkey dove dragon drum duck dune eagle eel
elk elm ember emu falcon fern ferret fig finch fjord flame flint flute forest fox frog frost
garlic gecko ginger glacier goat goose grape guava gull harbor hare harp hawk hazel hen heron
hill hippo holly honey horse ibis igloo iris island ivy jade jaguar jam jay kale kayak kelp
kettle kite kiwi koala lagoon lake lamb lantern lark leaf leek lemon lemur lentil lilac lily
lime lion llama lobster lotus lynx magpie mango maple marble meadow melon mint mole moon moose
moss moth mouse mule newt noodle nutmeg oak oat ocean olive onion opal orange orca otter owl
oyster panda papaya parrot pea peach pear pearl pebble pecan pepper piano pig pine planet plum
pond pony poppy puffin puma quail quartz quince rabbit radish rain ram raven reed reef rice
river robin rocket rose ruby rye sage salmon sand seal shark sheep shell sloth snail snow
sparrow spruce squid star stone stork storm sun swan tapir tea thyme tide tiger toad tofu topaz
trout tulip tuna turnip turtle valley violet viper vole waffle walnut walrus wasp wave whale
wheat willow wolf wombat wren yak yam yew zebra
