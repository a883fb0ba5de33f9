// Bands and recipes as callers see them, and the refusals of a change to one.
import format { Flat }
import json { Json }
import ./catalog_changes { BandInUse, WouldErase }
import ./nutrition { Band, Recipe }

pub data BandView { id: Text, band: Flat<Band> }
pub BandView is Json

pub data BandsView { items: List<BandView> }
pub BandsView is Json

pub data RecipeView { id: Text, recipe: Flat<Recipe> }
pub RecipeView is Json

pub data WouldEraseView { error: Text, message: Text, fields: List<Text> }
pub WouldEraseView is Json

pub fn would_erase_view(erased: WouldErase) -> WouldEraseView {
  message = "send each of these fields, with its stored value to keep it, or another to replace it"
  WouldEraseView { error: "would_erase", message, fields: erased.fields }
}

pub data BandInUseView { error: Text, message: Text, recipes: List<Text> }
pub BandInUseView is Json

pub fn band_in_use_view(in_use: BandInUse) -> BandInUseView {
  message = "save each of these recipes without its portion for this band, or edit the band instead"
  BandInUseView { error: "band_in_use", message, recipes: in_use.recipes }
}
